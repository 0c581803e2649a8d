// A new text for the letter, which is read and checked before the editor takes it.
import ./letter { Reading }
import ./places { Table }

pub data Draft { text: Text, reading: Reading }

pub fn Draft.new(take text: Text, table: Table) -> Draft {
  claim result.text == old text and result.reading == letter.read(result.text, table)

  Draft { reading: letter.read(text, table), text }
}
