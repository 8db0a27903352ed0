record,rule,created,contract ends,audit,employee leaves,claim settled,holds,# location
C-101,Contracts,,2018-03-15,2021-09-01,,,,Box 12
C-102,Contracts,,2016-02-29,,,,,Box 12
C-103,Contracts,,2012-01-10,2014-05-20,,,Smith v. Acme,Box 9
I-201,Invoices,2021-07-01,,,,,,Shared drive
I-202,Invoices,2018-11-05,,,,,Tax inquiry,Box 3
R-301,Injury reports,2015-04-02,,,2016-08-31,,,HR safe
R-302,Injury reports,2021-10-12,,,2024-01-31,,,HR safe
