date,route,sailing,landing,departure,boarding,note
2027-01-04,Blu,101,AIR,08:00,,
2027-01-04,Blu,101,MUR,08:30,,
2027-01-04,Blu,101,SMA,09:10,,
2027-01-04,Blu,102,AIR,08:30,,
2027-01-04,Blu,102,MUR,09:00,,
2027-01-04,Blu,102,SMA,09:40,,
2027-01-04,Blu,103,AIR,09:00,,
2027-01-04,Blu,103,MUR,09:30,,
2027-01-04,Blu,103,SMA,10:10,,
2027-01-04,Blu,104,AIR,09:30,,
2027-01-04,Blu,104,MUR,10:00,,
2027-01-04,Blu,104,SMA,10:40,,
2027-01-04,Blu,N1,AIR,00:15,,
2027-01-04,Blu,N1,MUR,00:45,,
2027-01-04,Blu,N1,SMA,01:25,drop-off,
2027-01-05,Blu,101,AIR,08:00,,
2027-01-05,Blu,101,MUR,08:30,,
2027-01-05,Blu,101,SMA,09:10,,
2027-01-05,Blu,102,AIR,08:30,,
2027-01-05,Blu,102,MUR,09:00,,
2027-01-05,Blu,102,SMA,09:40,,
2027-01-05,Blu,103,AIR,09:00,,
2027-01-05,Blu,103,MUR,09:30,,
2027-01-05,Blu,103,SMA,10:10,,
2027-01-05,Blu,104,AIR,09:30,,
2027-01-05,Blu,104,MUR,10:00,,
2027-01-05,Blu,104,SMA,10:40,,
2027-01-06,Blu,101,AIR,08:00,,
2027-01-06,Blu,101,MUR,08:30,,
2027-01-06,Blu,101,SMA,09:10,,
2027-01-06,Blu,102,AIR,08:30,,
2027-01-06,Blu,102,MUR,09:00,,
2027-01-06,Blu,102,SMA,09:40,,
2027-01-06,Blu,103,AIR,09:00,,
2027-01-06,Blu,103,MUR,09:30,,
2027-01-06,Blu,103,SMA,10:10,,
2027-01-06,Blu,104,AIR,09:30,,
2027-01-06,Blu,104,MUR,10:00,,
2027-01-06,Blu,104,SMA,10:40,,
2027-01-11,Blu,101,AIR,08:00,,
2027-01-11,Blu,101,MUR,08:30,,
2027-01-11,Blu,101,SMA,09:10,,
2027-01-11,Blu,102,AIR,08:30,,
2027-01-11,Blu,102,MUR,09:00,,
2027-01-11,Blu,102,SMA,09:40,,
2027-01-11,Blu,103,AIR,09:00,,
2027-01-11,Blu,103,MUR,09:30,,
2027-01-11,Blu,103,SMA,10:10,,
2027-01-11,Blu,104,AIR,09:30,,
2027-01-11,Blu,104,MUR,10:00,,
2027-01-11,Blu,104,SMA,10:40,,
2027-01-11,Blu,N1,AIR,00:15,,
2027-01-11,Blu,N1,MUR,00:45,,
2027-01-11,Blu,N1,SMA,01:25,drop-off,
2027-01-12,Blu,101,AIR,08:00,,
2027-01-12,Blu,101,MUR,08:30,,
2027-01-12,Blu,101,SMA,09:10,,Acqua alta expected: use the walkways
2027-01-12,Blu,102,AIR,08:30,,
2027-01-12,Blu,102,MUR,09:00,,
2027-01-12,Blu,102,SMA,09:40,,Acqua alta expected: use the walkways
2027-01-12,Blu,104,AIR,09:30,,
2027-01-12,Blu,104,MUR,10:00,,
2027-01-12,Blu,104,SMA,10:40,,
2027-01-18,Blu,101,AIR,08:00,,
2027-01-18,Blu,101,MUR,08:30,,
2027-01-18,Blu,101,SMA,09:10,,
2027-01-18,Blu,102,AIR,08:30,,
2027-01-18,Blu,102,MUR,09:00,,
2027-01-18,Blu,102,SMA,09:40,,
2027-01-18,Blu,103,AIR,09:00,,
2027-01-18,Blu,103,MUR,09:30,,
2027-01-18,Blu,103,SMA,10:10,,
2027-01-18,Blu,104,AIR,09:30,,
2027-01-18,Blu,104,MUR,10:00,,
2027-01-18,Blu,104,SMA,10:40,,
2027-01-18,Blu,N1,AIR,00:15,,
2027-01-18,Blu,N1,MUR,00:45,,
2027-01-18,Blu,N1,SMA,01:25,drop-off,
2027-01-19,Blu,101,AIR,08:00,,
2027-01-19,Blu,101,MUR,08:30,,
2027-01-19,Blu,101,SMA,09:10,,
2027-01-19,Blu,102,AIR,08:30,,
2027-01-19,Blu,102,MUR,09:00,,
2027-01-19,Blu,102,SMA,09:40,,
2027-01-19,Blu,103,AIR,09:00,,
2027-01-19,Blu,103,MUR,09:30,,
2027-01-19,Blu,103,SMA,10:10,,
2027-01-19,Blu,104,AIR,09:30,,
2027-01-19,Blu,104,MUR,10:00,,
2027-01-19,Blu,104,SMA,10:40,,
2027-01-20,Blu,101,AIR,08:00,,
2027-01-20,Blu,101,MUR,08:30,,
2027-01-20,Blu,101,SMA,09:10,,
2027-01-20,Blu,102,AIR,08:30,,
2027-01-20,Blu,102,MUR,09:00,,
2027-01-20,Blu,102,SMA,09:40,,
2027-01-20,Blu,103,AIR,09:00,,
2027-01-20,Blu,103,MUR,09:30,,
2027-01-20,Blu,103,SMA,10:10,,
2027-01-20,Blu,104,AIR,09:30,,
2027-01-20,Blu,104,MUR,10:00,,
2027-01-20,Blu,104,SMA,10:40,,
