lot,date,sown,germinated,temperature,moisture
B-101,1998-03-10,200,196,-18,5
B-101,2008-04-02,200,190,-18,5
B-101,2018-03-21,200,183,-18,5
B-102,2005-02-14,200,198,-18,5
B-102,2015-02-20,200,197,-18,5
B-102,2025-03-03,200,195,-18,5
B-103,2001-09-05,200,194,-18,5
B-103,2013-09-17,200,192,-18,5
B-103,2026-10-12,50,41,-18,5
L-201,2023-05-08,100,91,-18,5
O-301,2010-06-01,100,88,-18,5
O-301,2017-06-12,100,90,-18,5
O-301,2024-06-04,100,89,-18,5
