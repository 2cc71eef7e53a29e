town,file,title,series,opened,closed,permit_ends,cases,needs
Ashby,BP-104,"Garage, 12 Elm St",B-1,2011-04-02,2012-01-20,2013-04-02,,IN-77
Ashby,IN-77,"Foundation check, 12 Elm St",B-2,2011-06-10,2011-06-14,,,
Ashby,BP-131,Quarry access road,B-1,2009-03-01,2010-08-30,,,
Ashby,BP-150,Mill Pond dam repair,B-1,2008-05-12,2009-11-02,2010-05-12,,IN-90
Ashby,IN-90,Mill Pond dam survey,B-2,2008-07-01,2008-09-15,,,
Ashby,LC-9,Hale v. Ashby,L-1,2021-02-08,,,,BP-150
Ashby,EX-9,Flood photographs,L-2,2021-03-01,2021-03-01,,LC-9,
Ashby,LC-4,Boundary appeal,L-1,2012-01-09,2015-10-23,,,
Ashby,EX-4,Boundary maps,L-2,2012-02-01,2012-02-01,,LC-4,
Ashby,AP-2016,Invoices for 2016,F-1,2016-01-01,2016-12-31,,,
Ashby,AP-2017,Invoices for 2017,F-1,2017-01-01,2017-12-31,,,
Ashby,AP-2025,Invoices for 2025,F-1,2025-01-01,2025-12-31,,,
Ashby,CM-1998,Council minutes for 1998,G-1,1998-01-01,1998-12-31,,,
Brookfield,C-2019,Clerk's letters for 2019,100,2019-12-31,2019-12-31,,,
Brookfield,L-33,Harbor Cafe liquor license,210,2015-06-01,,2022-05-31,,
Brookfield,K-12,Library roof contract,300; 310,2013-02-11,2014-09-30,,,
Brookfield,K-20,Snow clearing contract,300; 310,2018-10-01,2020-04-30,,,
Brookfield,CE-5,"Junk cars, 4 Ridge Rd",400,2017-08-14,2019-03-05,,,
Brookfield,CP-5,Neighbor's complaint,410,2017-08-01,2017-08-14,,CE-5,
Brookfield,M-1,Box from the old town hall,,,,,,
