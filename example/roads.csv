route,heading,from_mile,to_mile,district,priority,allowed_mm
Highway 12,east,0,9,Lakeshore,1,40
Highway 12,east,9,18,Valley,1,40
Ridge Road,north,0,5,Valley,2,60
Ridge Road,north,5,12,Highlands,2,75
Quarry Lane,north,0,4,Valley,2,60
Quarry Lane,north,4,7,Highlands,3,100
