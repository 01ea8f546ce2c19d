landing,name,latitude,longitude,boarding,note
AIR,Aeroporto Marco Polo,45.5010,12.3383,,
MUR,Murano Colonna,45.4510,12.3505,drop-off,No step-free access
SMA,San Marco Giardinetti,45.4327,12.3388,,
