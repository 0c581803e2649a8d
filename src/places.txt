# Made by scripts/make_places.stet, from IANA's database 2026f.
covers 2025-01-01 2035-12-31

place Adelaide  # Australia/Adelaide
works Mon Tue Wed Thu Fri
offset +10:30 ACDT
change 2025-04-05T16:30Z +09:30 ACST
change 2025-10-04T16:30Z +10:30 ACDT
change 2026-04-04T16:30Z +09:30 ACST
change 2026-10-03T16:30Z +10:30 ACDT
change 2027-04-03T16:30Z +09:30 ACST
change 2027-10-02T16:30Z +10:30 ACDT
change 2028-04-01T16:30Z +09:30 ACST
change 2028-09-30T16:30Z +10:30 ACDT
change 2029-03-31T16:30Z +09:30 ACST
change 2029-10-06T16:30Z +10:30 ACDT
change 2030-04-06T16:30Z +09:30 ACST
change 2030-10-05T16:30Z +10:30 ACDT
change 2031-04-05T16:30Z +09:30 ACST
change 2031-10-04T16:30Z +10:30 ACDT
change 2032-04-03T16:30Z +09:30 ACST
change 2032-10-02T16:30Z +10:30 ACDT
change 2033-04-02T16:30Z +09:30 ACST
change 2033-10-01T16:30Z +10:30 ACDT
change 2034-04-01T16:30Z +09:30 ACST
change 2034-09-30T16:30Z +10:30 ACDT
change 2035-03-31T16:30Z +09:30 ACST
change 2035-10-06T16:30Z +10:30 ACDT

place Amsterdam  # Europe/Amsterdam
also Netherlands
works Mon Tue Wed Thu Fri
offset +01:00 CET
change 2025-03-30T01:00Z +02:00 CEST
change 2025-10-26T01:00Z +01:00 CET
change 2026-03-29T01:00Z +02:00 CEST
change 2026-10-25T01:00Z +01:00 CET
change 2027-03-28T01:00Z +02:00 CEST
change 2027-10-31T01:00Z +01:00 CET
change 2028-03-26T01:00Z +02:00 CEST
change 2028-10-29T01:00Z +01:00 CET
change 2029-03-25T01:00Z +02:00 CEST
change 2029-10-28T01:00Z +01:00 CET
change 2030-03-31T01:00Z +02:00 CEST
change 2030-10-27T01:00Z +01:00 CET
change 2031-03-30T01:00Z +02:00 CEST
change 2031-10-26T01:00Z +01:00 CET
change 2032-03-28T01:00Z +02:00 CEST
change 2032-10-31T01:00Z +01:00 CET
change 2033-03-27T01:00Z +02:00 CEST
change 2033-10-30T01:00Z +01:00 CET
change 2034-03-26T01:00Z +02:00 CEST
change 2034-10-29T01:00Z +01:00 CET
change 2035-03-25T01:00Z +02:00 CEST
change 2035-10-28T01:00Z +01:00 CET

place Athens  # Europe/Athens
also Greece
works Mon Tue Wed Thu Fri
offset +02:00 EET
change 2025-03-30T01:00Z +03:00 EEST
change 2025-10-26T01:00Z +02:00 EET
change 2026-03-29T01:00Z +03:00 EEST
change 2026-10-25T01:00Z +02:00 EET
change 2027-03-28T01:00Z +03:00 EEST
change 2027-10-31T01:00Z +02:00 EET
change 2028-03-26T01:00Z +03:00 EEST
change 2028-10-29T01:00Z +02:00 EET
change 2029-03-25T01:00Z +03:00 EEST
change 2029-10-28T01:00Z +02:00 EET
change 2030-03-31T01:00Z +03:00 EEST
change 2030-10-27T01:00Z +02:00 EET
change 2031-03-30T01:00Z +03:00 EEST
change 2031-10-26T01:00Z +02:00 EET
change 2032-03-28T01:00Z +03:00 EEST
change 2032-10-31T01:00Z +02:00 EET
change 2033-03-27T01:00Z +03:00 EEST
change 2033-10-30T01:00Z +02:00 EET
change 2034-03-26T01:00Z +03:00 EEST
change 2034-10-29T01:00Z +02:00 EET
change 2035-03-25T01:00Z +03:00 EEST
change 2035-10-28T01:00Z +02:00 EET

place Auckland  # Pacific/Auckland
also New Zealand, Wellington
works Mon Tue Wed Thu Fri
offset +13:00 NZDT
change 2025-04-05T14:00Z +12:00 NZST
change 2025-09-27T14:00Z +13:00 NZDT
change 2026-04-04T14:00Z +12:00 NZST
change 2026-09-26T14:00Z +13:00 NZDT
change 2027-04-03T14:00Z +12:00 NZST
change 2027-09-25T14:00Z +13:00 NZDT
change 2028-04-01T14:00Z +12:00 NZST
change 2028-09-23T14:00Z +13:00 NZDT
change 2029-03-31T14:00Z +12:00 NZST
change 2029-09-29T14:00Z +13:00 NZDT
change 2030-04-06T14:00Z +12:00 NZST
change 2030-09-28T14:00Z +13:00 NZDT
change 2031-04-05T14:00Z +12:00 NZST
change 2031-09-27T14:00Z +13:00 NZDT
change 2032-04-03T14:00Z +12:00 NZST
change 2032-09-25T14:00Z +13:00 NZDT
change 2033-04-02T14:00Z +12:00 NZST
change 2033-09-24T14:00Z +13:00 NZDT
change 2034-04-01T14:00Z +12:00 NZST
change 2034-09-23T14:00Z +13:00 NZDT
change 2035-03-31T14:00Z +12:00 NZST
change 2035-09-29T14:00Z +13:00 NZDT

place Berlin  # Europe/Berlin
also Germany, Frankfurt, Munich, Central European
works Mon Tue Wed Thu Fri
offset +01:00 CET
change 2025-03-30T01:00Z +02:00 CEST
change 2025-10-26T01:00Z +01:00 CET
change 2026-03-29T01:00Z +02:00 CEST
change 2026-10-25T01:00Z +01:00 CET
change 2027-03-28T01:00Z +02:00 CEST
change 2027-10-31T01:00Z +01:00 CET
change 2028-03-26T01:00Z +02:00 CEST
change 2028-10-29T01:00Z +01:00 CET
change 2029-03-25T01:00Z +02:00 CEST
change 2029-10-28T01:00Z +01:00 CET
change 2030-03-31T01:00Z +02:00 CEST
change 2030-10-27T01:00Z +01:00 CET
change 2031-03-30T01:00Z +02:00 CEST
change 2031-10-26T01:00Z +01:00 CET
change 2032-03-28T01:00Z +02:00 CEST
change 2032-10-31T01:00Z +01:00 CET
change 2033-03-27T01:00Z +02:00 CEST
change 2033-10-30T01:00Z +01:00 CET
change 2034-03-26T01:00Z +02:00 CEST
change 2034-10-29T01:00Z +01:00 CET
change 2035-03-25T01:00Z +02:00 CEST
change 2035-10-28T01:00Z +01:00 CET

place Cairo  # Africa/Cairo
also Egypt
works Sun Mon Tue Wed Thu
offset +02:00 EET
change 2025-04-24T22:00Z +03:00 EEST
change 2025-10-30T21:00Z +02:00 EET
change 2026-04-23T22:00Z +03:00 EEST
change 2026-10-29T21:00Z +02:00 EET
change 2027-04-29T22:00Z +03:00 EEST
change 2027-10-28T21:00Z +02:00 EET
change 2028-04-27T22:00Z +03:00 EEST
change 2028-10-26T21:00Z +02:00 EET
change 2029-04-26T22:00Z +03:00 EEST
change 2029-10-25T21:00Z +02:00 EET
change 2030-04-25T22:00Z +03:00 EEST
change 2030-10-31T21:00Z +02:00 EET
change 2031-04-24T22:00Z +03:00 EEST
change 2031-10-30T21:00Z +02:00 EET
change 2032-04-29T22:00Z +03:00 EEST
change 2032-10-28T21:00Z +02:00 EET
change 2033-04-28T22:00Z +03:00 EEST
change 2033-10-27T21:00Z +02:00 EET
change 2034-04-27T22:00Z +03:00 EEST
change 2034-10-26T21:00Z +02:00 EET
change 2035-04-26T22:00Z +03:00 EEST
change 2035-10-25T21:00Z +02:00 EET

place Chicago  # America/Chicago
also Central, CT, Dallas, Houston
works Mon Tue Wed Thu Fri
offset -06:00 CST
change 2025-03-09T08:00Z -05:00 CDT
change 2025-11-02T07:00Z -06:00 CST
change 2026-03-08T08:00Z -05:00 CDT
change 2026-11-01T07:00Z -06:00 CST
change 2027-03-14T08:00Z -05:00 CDT
change 2027-11-07T07:00Z -06:00 CST
change 2028-03-12T08:00Z -05:00 CDT
change 2028-11-05T07:00Z -06:00 CST
change 2029-03-11T08:00Z -05:00 CDT
change 2029-11-04T07:00Z -06:00 CST
change 2030-03-10T08:00Z -05:00 CDT
change 2030-11-03T07:00Z -06:00 CST
change 2031-03-09T08:00Z -05:00 CDT
change 2031-11-02T07:00Z -06:00 CST
change 2032-03-14T08:00Z -05:00 CDT
change 2032-11-07T07:00Z -06:00 CST
change 2033-03-13T08:00Z -05:00 CDT
change 2033-11-06T07:00Z -06:00 CST
change 2034-03-12T08:00Z -05:00 CDT
change 2034-11-05T07:00Z -06:00 CST
change 2035-03-11T08:00Z -05:00 CDT
change 2035-11-04T07:00Z -06:00 CST

place Delhi  # Asia/Kolkata
also India, New Delhi, Mumbai, Bengaluru, Bangalore
works Mon Tue Wed Thu Fri
offset +05:30 IST

place Denver  # America/Denver
also Mountain, MT, Colorado
works Mon Tue Wed Thu Fri
offset -07:00 MST
change 2025-03-09T09:00Z -06:00 MDT
change 2025-11-02T08:00Z -07:00 MST
change 2026-03-08T09:00Z -06:00 MDT
change 2026-11-01T08:00Z -07:00 MST
change 2027-03-14T09:00Z -06:00 MDT
change 2027-11-07T08:00Z -07:00 MST
change 2028-03-12T09:00Z -06:00 MDT
change 2028-11-05T08:00Z -07:00 MST
change 2029-03-11T09:00Z -06:00 MDT
change 2029-11-04T08:00Z -07:00 MST
change 2030-03-10T09:00Z -06:00 MDT
change 2030-11-03T08:00Z -07:00 MST
change 2031-03-09T09:00Z -06:00 MDT
change 2031-11-02T08:00Z -07:00 MST
change 2032-03-14T09:00Z -06:00 MDT
change 2032-11-07T08:00Z -07:00 MST
change 2033-03-13T09:00Z -06:00 MDT
change 2033-11-06T08:00Z -07:00 MST
change 2034-03-12T09:00Z -06:00 MDT
change 2034-11-05T08:00Z -07:00 MST
change 2035-03-11T09:00Z -06:00 MDT
change 2035-11-04T08:00Z -07:00 MST

place Dubai  # Asia/Dubai
also Abu Dhabi, Gulf, GST
works Mon Tue Wed Thu Fri
offset +04:00

place Dublin  # Europe/Dublin
also Ireland, Irish
works Mon Tue Wed Thu Fri
offset +00:00 GMT
change 2025-03-30T01:00Z +01:00 IST
change 2025-10-26T01:00Z +00:00 GMT
change 2026-03-29T01:00Z +01:00 IST
change 2026-10-25T01:00Z +00:00 GMT
change 2027-03-28T01:00Z +01:00 IST
change 2027-10-31T01:00Z +00:00 GMT
change 2028-03-26T01:00Z +01:00 IST
change 2028-10-29T01:00Z +00:00 GMT
change 2029-03-25T01:00Z +01:00 IST
change 2029-10-28T01:00Z +00:00 GMT
change 2030-03-31T01:00Z +01:00 IST
change 2030-10-27T01:00Z +00:00 GMT
change 2031-03-30T01:00Z +01:00 IST
change 2031-10-26T01:00Z +00:00 GMT
change 2032-03-28T01:00Z +01:00 IST
change 2032-10-31T01:00Z +00:00 GMT
change 2033-03-27T01:00Z +01:00 IST
change 2033-10-30T01:00Z +00:00 GMT
change 2034-03-26T01:00Z +01:00 IST
change 2034-10-29T01:00Z +00:00 GMT
change 2035-03-25T01:00Z +01:00 IST
change 2035-10-28T01:00Z +00:00 GMT

place Honolulu  # Pacific/Honolulu
also Hawaii
works Mon Tue Wed Thu Fri
offset -10:00 HST

place Johannesburg  # Africa/Johannesburg
also South Africa, Cape Town
works Mon Tue Wed Thu Fri
offset +02:00 SAST

place Lagos  # Africa/Lagos
also Nigeria
works Mon Tue Wed Thu Fri
offset +01:00 WAT

place London  # Europe/London
also UK, British
works Mon Tue Wed Thu Fri
offset +00:00 GMT
change 2025-03-30T01:00Z +01:00 BST
change 2025-10-26T01:00Z +00:00 GMT
change 2026-03-29T01:00Z +01:00 BST
change 2026-10-25T01:00Z +00:00 GMT
change 2027-03-28T01:00Z +01:00 BST
change 2027-10-31T01:00Z +00:00 GMT
change 2028-03-26T01:00Z +01:00 BST
change 2028-10-29T01:00Z +00:00 GMT
change 2029-03-25T01:00Z +01:00 BST
change 2029-10-28T01:00Z +00:00 GMT
change 2030-03-31T01:00Z +01:00 BST
change 2030-10-27T01:00Z +00:00 GMT
change 2031-03-30T01:00Z +01:00 BST
change 2031-10-26T01:00Z +00:00 GMT
change 2032-03-28T01:00Z +01:00 BST
change 2032-10-31T01:00Z +00:00 GMT
change 2033-03-27T01:00Z +01:00 BST
change 2033-10-30T01:00Z +00:00 GMT
change 2034-03-26T01:00Z +01:00 BST
change 2034-10-29T01:00Z +00:00 GMT
change 2035-03-25T01:00Z +01:00 BST
change 2035-10-28T01:00Z +00:00 GMT

place Los Angeles  # America/Los_Angeles
also Pacific, PT, LA, San Francisco, Seattle
works Mon Tue Wed Thu Fri
offset -08:00 PST
change 2025-03-09T10:00Z -07:00 PDT
change 2025-11-02T09:00Z -08:00 PST
change 2026-03-08T10:00Z -07:00 PDT
change 2026-11-01T09:00Z -08:00 PST
change 2027-03-14T10:00Z -07:00 PDT
change 2027-11-07T09:00Z -08:00 PST
change 2028-03-12T10:00Z -07:00 PDT
change 2028-11-05T09:00Z -08:00 PST
change 2029-03-11T10:00Z -07:00 PDT
change 2029-11-04T09:00Z -08:00 PST
change 2030-03-10T10:00Z -07:00 PDT
change 2030-11-03T09:00Z -08:00 PST
change 2031-03-09T10:00Z -07:00 PDT
change 2031-11-02T09:00Z -08:00 PST
change 2032-03-14T10:00Z -07:00 PDT
change 2032-11-07T09:00Z -08:00 PST
change 2033-03-13T10:00Z -07:00 PDT
change 2033-11-06T09:00Z -08:00 PST
change 2034-03-12T10:00Z -07:00 PDT
change 2034-11-05T09:00Z -08:00 PST
change 2035-03-11T10:00Z -07:00 PDT
change 2035-11-04T09:00Z -08:00 PST

place Madrid  # Europe/Madrid
also Barcelona
works Mon Tue Wed Thu Fri
offset +01:00 CET
change 2025-03-30T01:00Z +02:00 CEST
change 2025-10-26T01:00Z +01:00 CET
change 2026-03-29T01:00Z +02:00 CEST
change 2026-10-25T01:00Z +01:00 CET
change 2027-03-28T01:00Z +02:00 CEST
change 2027-10-31T01:00Z +01:00 CET
change 2028-03-26T01:00Z +02:00 CEST
change 2028-10-29T01:00Z +01:00 CET
change 2029-03-25T01:00Z +02:00 CEST
change 2029-10-28T01:00Z +01:00 CET
change 2030-03-31T01:00Z +02:00 CEST
change 2030-10-27T01:00Z +01:00 CET
change 2031-03-30T01:00Z +02:00 CEST
change 2031-10-26T01:00Z +01:00 CET
change 2032-03-28T01:00Z +02:00 CEST
change 2032-10-31T01:00Z +01:00 CET
change 2033-03-27T01:00Z +02:00 CEST
change 2033-10-30T01:00Z +01:00 CET
change 2034-03-26T01:00Z +02:00 CEST
change 2034-10-29T01:00Z +01:00 CET
change 2035-03-25T01:00Z +02:00 CEST
change 2035-10-28T01:00Z +01:00 CET

place Mexico City  # America/Mexico_City
works Mon Tue Wed Thu Fri
offset -06:00 CST

place New York  # America/New_York
also Eastern, ET, NYC, Boston
works Mon Tue Wed Thu Fri
offset -05:00 EST
change 2025-03-09T07:00Z -04:00 EDT
change 2025-11-02T06:00Z -05:00 EST
change 2026-03-08T07:00Z -04:00 EDT
change 2026-11-01T06:00Z -05:00 EST
change 2027-03-14T07:00Z -04:00 EDT
change 2027-11-07T06:00Z -05:00 EST
change 2028-03-12T07:00Z -04:00 EDT
change 2028-11-05T06:00Z -05:00 EST
change 2029-03-11T07:00Z -04:00 EDT
change 2029-11-04T06:00Z -05:00 EST
change 2030-03-10T07:00Z -04:00 EDT
change 2030-11-03T06:00Z -05:00 EST
change 2031-03-09T07:00Z -04:00 EDT
change 2031-11-02T06:00Z -05:00 EST
change 2032-03-14T07:00Z -04:00 EDT
change 2032-11-07T06:00Z -05:00 EST
change 2033-03-13T07:00Z -04:00 EDT
change 2033-11-06T06:00Z -05:00 EST
change 2034-03-12T07:00Z -04:00 EDT
change 2034-11-05T06:00Z -05:00 EST
change 2035-03-11T07:00Z -04:00 EDT
change 2035-11-04T06:00Z -05:00 EST

place Paris  # Europe/Paris
also France
works Mon Tue Wed Thu Fri
offset +01:00 CET
change 2025-03-30T01:00Z +02:00 CEST
change 2025-10-26T01:00Z +01:00 CET
change 2026-03-29T01:00Z +02:00 CEST
change 2026-10-25T01:00Z +01:00 CET
change 2027-03-28T01:00Z +02:00 CEST
change 2027-10-31T01:00Z +01:00 CET
change 2028-03-26T01:00Z +02:00 CEST
change 2028-10-29T01:00Z +01:00 CET
change 2029-03-25T01:00Z +02:00 CEST
change 2029-10-28T01:00Z +01:00 CET
change 2030-03-31T01:00Z +02:00 CEST
change 2030-10-27T01:00Z +01:00 CET
change 2031-03-30T01:00Z +02:00 CEST
change 2031-10-26T01:00Z +01:00 CET
change 2032-03-28T01:00Z +02:00 CEST
change 2032-10-31T01:00Z +01:00 CET
change 2033-03-27T01:00Z +02:00 CEST
change 2033-10-30T01:00Z +01:00 CET
change 2034-03-26T01:00Z +02:00 CEST
change 2034-10-29T01:00Z +01:00 CET
change 2035-03-25T01:00Z +02:00 CEST
change 2035-10-28T01:00Z +01:00 CET

place Phoenix  # America/Phoenix
also Arizona
works Mon Tue Wed Thu Fri
offset -07:00 MST

place Riyadh  # Asia/Riyadh
also Saudi Arabia
works Sun Mon Tue Wed Thu
offset +03:00

place Santiago  # America/Santiago
also Chile
works Mon Tue Wed Thu Fri
offset -03:00
change 2025-04-06T03:00Z -04:00
change 2025-09-07T04:00Z -03:00
change 2026-04-05T03:00Z -04:00
change 2026-09-06T04:00Z -03:00
change 2027-04-04T03:00Z -04:00
change 2027-09-05T04:00Z -03:00
change 2028-04-02T03:00Z -04:00
change 2028-09-03T04:00Z -03:00
change 2029-04-08T03:00Z -04:00
change 2029-09-02T04:00Z -03:00
change 2030-04-07T03:00Z -04:00
change 2030-09-08T04:00Z -03:00
change 2031-04-06T03:00Z -04:00
change 2031-09-07T04:00Z -03:00
change 2032-04-04T03:00Z -04:00
change 2032-09-05T04:00Z -03:00
change 2033-04-03T03:00Z -04:00
change 2033-09-04T04:00Z -03:00
change 2034-04-02T03:00Z -04:00
change 2034-09-03T04:00Z -03:00
change 2035-04-08T03:00Z -04:00
change 2035-09-02T04:00Z -03:00

place São Paulo  # America/Sao_Paulo
also Sao Paulo, BRT
works Mon Tue Wed Thu Fri
offset -03:00

place Seoul  # Asia/Seoul
also Korea
works Mon Tue Wed Thu Fri
offset +09:00 KST

place Shanghai  # Asia/Shanghai
also China, Beijing
works Mon Tue Wed Thu Fri
offset +08:00 CST

place Singapore  # Asia/Singapore
also SGT
works Mon Tue Wed Thu Fri
offset +08:00

place St. John's  # America/St_Johns
also Newfoundland
works Mon Tue Wed Thu Fri
offset -03:30 NST
change 2025-03-09T05:30Z -02:30 NDT
change 2025-11-02T04:30Z -03:30 NST
change 2026-03-08T05:30Z -02:30 NDT
change 2026-11-01T04:30Z -03:30 NST
change 2027-03-14T05:30Z -02:30 NDT
change 2027-11-07T04:30Z -03:30 NST
change 2028-03-12T05:30Z -02:30 NDT
change 2028-11-05T04:30Z -03:30 NST
change 2029-03-11T05:30Z -02:30 NDT
change 2029-11-04T04:30Z -03:30 NST
change 2030-03-10T05:30Z -02:30 NDT
change 2030-11-03T04:30Z -03:30 NST
change 2031-03-09T05:30Z -02:30 NDT
change 2031-11-02T04:30Z -03:30 NST
change 2032-03-14T05:30Z -02:30 NDT
change 2032-11-07T04:30Z -03:30 NST
change 2033-03-13T05:30Z -02:30 NDT
change 2033-11-06T04:30Z -03:30 NST
change 2034-03-12T05:30Z -02:30 NDT
change 2034-11-05T04:30Z -03:30 NST
change 2035-03-11T05:30Z -02:30 NDT
change 2035-11-04T04:30Z -03:30 NST

place Sydney  # Australia/Sydney
also Melbourne
works Mon Tue Wed Thu Fri
offset +11:00 AEDT
change 2025-04-05T16:00Z +10:00 AEST
change 2025-10-04T16:00Z +11:00 AEDT
change 2026-04-04T16:00Z +10:00 AEST
change 2026-10-03T16:00Z +11:00 AEDT
change 2027-04-03T16:00Z +10:00 AEST
change 2027-10-02T16:00Z +11:00 AEDT
change 2028-04-01T16:00Z +10:00 AEST
change 2028-09-30T16:00Z +11:00 AEDT
change 2029-03-31T16:00Z +10:00 AEST
change 2029-10-06T16:00Z +11:00 AEDT
change 2030-04-06T16:00Z +10:00 AEST
change 2030-10-05T16:00Z +11:00 AEDT
change 2031-04-05T16:00Z +10:00 AEST
change 2031-10-04T16:00Z +11:00 AEDT
change 2032-04-03T16:00Z +10:00 AEST
change 2032-10-02T16:00Z +11:00 AEDT
change 2033-04-02T16:00Z +10:00 AEST
change 2033-10-01T16:00Z +11:00 AEDT
change 2034-04-01T16:00Z +10:00 AEST
change 2034-09-30T16:00Z +11:00 AEDT
change 2035-03-31T16:00Z +10:00 AEST
change 2035-10-06T16:00Z +11:00 AEDT

place Tehran  # Asia/Tehran
also Iran
works Sat Sun Mon Tue Wed
offset +03:30

place Tel Aviv  # Asia/Jerusalem
also Israel, Jerusalem
works Sun Mon Tue Wed Thu
offset +02:00 IST
change 2025-03-28T00:00Z +03:00 IDT
change 2025-10-25T23:00Z +02:00 IST
change 2026-03-27T00:00Z +03:00 IDT
change 2026-10-24T23:00Z +02:00 IST
change 2027-03-26T00:00Z +03:00 IDT
change 2027-10-30T23:00Z +02:00 IST
change 2028-03-24T00:00Z +03:00 IDT
change 2028-10-28T23:00Z +02:00 IST
change 2029-03-23T00:00Z +03:00 IDT
change 2029-10-27T23:00Z +02:00 IST
change 2030-03-29T00:00Z +03:00 IDT
change 2030-10-26T23:00Z +02:00 IST
change 2031-03-28T00:00Z +03:00 IDT
change 2031-10-25T23:00Z +02:00 IST
change 2032-03-26T00:00Z +03:00 IDT
change 2032-10-30T23:00Z +02:00 IST
change 2033-03-25T00:00Z +03:00 IDT
change 2033-10-29T23:00Z +02:00 IST
change 2034-03-24T00:00Z +03:00 IDT
change 2034-10-28T23:00Z +02:00 IST
change 2035-03-23T00:00Z +03:00 IDT
change 2035-10-27T23:00Z +02:00 IST

place Tokyo  # Asia/Tokyo
also Japan
works Mon Tue Wed Thu Fri
offset +09:00 JST

place Toronto  # America/Toronto
also Montreal
works Mon Tue Wed Thu Fri
offset -05:00 EST
change 2025-03-09T07:00Z -04:00 EDT
change 2025-11-02T06:00Z -05:00 EST
change 2026-03-08T07:00Z -04:00 EDT
change 2026-11-01T06:00Z -05:00 EST
change 2027-03-14T07:00Z -04:00 EDT
change 2027-11-07T06:00Z -05:00 EST
change 2028-03-12T07:00Z -04:00 EDT
change 2028-11-05T06:00Z -05:00 EST
change 2029-03-11T07:00Z -04:00 EDT
change 2029-11-04T06:00Z -05:00 EST
change 2030-03-10T07:00Z -04:00 EDT
change 2030-11-03T06:00Z -05:00 EST
change 2031-03-09T07:00Z -04:00 EDT
change 2031-11-02T06:00Z -05:00 EST
change 2032-03-14T07:00Z -04:00 EDT
change 2032-11-07T06:00Z -05:00 EST
change 2033-03-13T07:00Z -04:00 EDT
change 2033-11-06T06:00Z -05:00 EST
change 2034-03-12T07:00Z -04:00 EDT
change 2034-11-05T06:00Z -05:00 EST
change 2035-03-11T07:00Z -04:00 EDT
change 2035-11-04T06:00Z -05:00 EST
