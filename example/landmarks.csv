name,east,north
Water Tower,431200,5618400
North Car Park,430100,5622300
South Car Park,432900,5617100
Old Mill,434600,5621500
St Anne's Church,428700,5619600
Radio Mast,433800,5623400
