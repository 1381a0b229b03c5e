plot,year,number,variety,girth_cm,pods,status
North,2019,1,Amelonado,41.0,22,
North,2019,2,ICS 1,35.5,18,
North,2019,3,IMC 67,52.0,31,
North,2019,4,SCA 6,29.5,12,
North,2019,5,SCA 6,38.0,20,
North,2019,6,,,,gap
North,2019,7,Amelonado,47.5,26,
North,2019,8,ICS 1,44.0,25,
North,2019,9,IMC 67,56.5,35,
North,2019,10,Amelonado,33.0,15,
North,2019,11,ICS 1,49.0,28,
North,2019,12,SCA 6,40.5,19,
River,2019,1,PA 150,24.0,9,
River,2019,2,PA 150,33.5,14,
River,2019,3,PA 150,42.0,21,
River,2019,4,PA 150,51.5,17,
