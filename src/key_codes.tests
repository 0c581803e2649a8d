// What a terminal sends for each key that the tests press. Tab is "\t", and Enter is "\r".

pub const ctrl_c = "\x03"
pub const ctrl_g = "\x07"
pub const ctrl_o = "\x0f"
pub const ctrl_q = "\x11"
pub const ctrl_r = "\x12"
pub const ctrl_s = "\x13"
pub const ctrl_t = "\x14"
pub const ctrl_w = "\x17"
pub const ctrl_y = "\x19"
pub const ctrl_z = "\x1a"

pub const escape = "\x1b"
pub const backspace = "\x7f"
pub const shift_tab = "\x1b[Z"
pub const alt_b = "\x1bb"

pub const up = "\x1b[A"
pub const down = "\x1b[B"
pub const left = "\x1b[D"
pub const end_key = "\x1b[F"
pub const ctrl_home = "\x1b[1;5H"
pub const page_up = "\x1b[5~"
pub const page_down = "\x1b[6~"

pub const paste_start = "\x1b[200~"
pub const paste_end = "\x1b[201~"
