hour,district,snow_mm
2027-01-07 18:00,Lakeshore,2
2027-01-07 18:00,Valley,0
2027-01-07 18:00,Highlands,0
2027-01-07 19:00,Lakeshore,5
2027-01-07 19:00,Valley,2
2027-01-07 19:00,Highlands,1
2027-01-07 20:00,Lakeshore,9
2027-01-07 20:00,Valley,5
2027-01-07 20:00,Highlands,4
2027-01-07 21:00,Lakeshore,14
2027-01-07 21:00,Valley,9
2027-01-07 21:00,Highlands,9
2027-01-07 22:00,Lakeshore,20
2027-01-07 22:00,Valley,13
2027-01-07 22:00,Highlands,16
2027-01-07 23:00,Lakeshore,26
2027-01-07 23:00,Valley,18
2027-01-07 23:00,Highlands,23
2027-01-08 00:00,Lakeshore,30
2027-01-08 00:00,Valley,22
2027-01-08 00:00,Highlands,29
2027-01-08 01:00,Lakeshore,27
2027-01-08 01:00,Valley,24
2027-01-08 01:00,Highlands,34
2027-01-08 02:00,Lakeshore,20
2027-01-08 02:00,Valley,21
2027-01-08 02:00,Highlands,32
2027-01-08 03:00,Lakeshore,14
2027-01-08 03:00,Valley,15
2027-01-08 03:00,Highlands,26
2027-01-08 04:00,Lakeshore,9
2027-01-08 04:00,Valley,10
2027-01-08 04:00,Highlands,18
2027-01-08 05:00,Lakeshore,5
2027-01-08 05:00,Valley,6
2027-01-08 05:00,Highlands,11
2027-01-08 06:00,Lakeshore,3
2027-01-08 06:00,Valley,2
2027-01-08 06:00,Highlands,6
2027-01-08 07:00,Lakeshore,6
2027-01-08 07:00,Valley,2
2027-01-08 07:00,Highlands,4
2027-01-08 08:00,Lakeshore,10
2027-01-08 08:00,Valley,5
2027-01-08 08:00,Highlands,7
2027-01-08 09:00,Lakeshore,5
2027-01-08 09:00,Valley,4
2027-01-08 09:00,Highlands,9
2027-01-08 10:00,Lakeshore,1
2027-01-08 10:00,Valley,1
2027-01-08 10:00,Highlands,4
2027-01-08 11:00,Lakeshore,0
2027-01-08 11:00,Valley,0
2027-01-08 11:00,Highlands,1
