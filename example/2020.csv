plot,year,number,variety,girth_cm,pods,status
North,2020,1,SCA 6,42.0,23,
North,2020,2,ICS 1,50.5,30,
North,2020,3,IMC 67,57.5,33,
North,2020,4,SCA 6,39.5,17,
North,2020,5,Amelonado,49.0,29,
North,2020,6,ICS 1,45.0,21,
North,2020,7,SCA 6,31.5,14,
North,2020,8,IMC 67,53.0,36,
North,2020,9,ICS 1,3.5,0,
North,2020,10,Amelonado,42.5,24,
River,2020,1,PA 150,52.5,20,
River,2020,2,PA 150,43.5,19,
River,2020,3,PA 150,35.0,16,
River,2020,4,PA 150,26.0,11,
