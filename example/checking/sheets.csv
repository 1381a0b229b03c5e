plot,year,number,variety,girth_cm,pods,status
East,2019,1,ICS 1,50.0,21,
East,2019,2,SCA 6,40.0,18,
East,2019,3,IMC 67,60.0,30,
East,2019,4,Amelonado,45.0,24,
East,2019,5,PA 150,35.0,12,
East,2020,1,ICS 1,,9,
East,2020,2,SCA 6,41.5,20,
East,2020,3,Amelonado,46.0,22,
East,2020,4,PA 150,36.5,15,
East,2021,1,ICS 1,4.0,0,
East,2021,2,SCA 6,43.0,19,
East,2021,3,IMC 67,,28,
East,2021,4,Amelonado,47.5,26,
East,2021,5,PA 150,38.0,14,
West,2021,1,PA 150,24.0,9,
West,2021,2,PA 150,33.5,14,
West,2021,3,PA 150,42.0,17,
