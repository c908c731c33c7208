date,time,place,aircraft,activity,count,remarks
2025-09-18,,Fairbanks,wheels,flight review,1,
2026-09-20,,Bettles,floats,takeoff,6,last hunters out
2026-09-20,,Bettles,floats,landing,6,
2026-11-14,,Fairbanks,wheels,instrument check,1,
2026-12-05,,Bettles,skis,ski check,1,
2027-02-11,,Fairbanks,simulator,approach,4,
2027-02-11,,Fairbanks,simulator,hold,1,
2027-04-04,23:10,Bettles,skis,takeoff,3,night circuits
2027-04-04,23:40,Bettles,skis,landing,3,
2027-04-20,23:20,Bettles,skis,takeoff,1,just after night began
2027-04-21,00:10,Wild Lake,skis,landing,1,
2027-05-08,,Fairbanks,wheels,takeoff,4,
2027-05-08,,Fairbanks,wheels,landing,4,
2027-05-14,,Fairbanks,floats,takeoff,5,ice is out
2027-05-14,,Fairbanks,floats,landing,5,
