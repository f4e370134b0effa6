date,customer,east,north,kind,minutes,billed,supplier,supplier_east,supplier_north,supplier_minutes,return_date,return_minutes
2026-06-05,Birch Farm,4,6,Gates,60,,,,,,2026-06-08,30
2026-06-08,Cole Dairy,12,5,Augers,50,,,,,,,
2026-06-08,Dunn Quarry,17,13,Augers,90,,,,,,,
2026-06-09,Walk-in,0,0,Gates,45,,Metal Mart,5,14,20,,
