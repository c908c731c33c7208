aircraft,from,departs,to,arrives,passengers,instruments
wheels,Fairbanks,2027-08-05 14:00,Bettles,2027-08-05 15:30,yes,no
wheels,Bettles,2027-08-05 22:30,Fairbanks,2027-08-06 00:10,yes,no
