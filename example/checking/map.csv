plot,row,position,variety,planted
East,1,1,ICS 1,2005
East,1,2,SCA 6,2005
East,1,3,IMC 67,2005
East,1,4,Amelonado,2005
East,1,5,PA 150,2005
West,1,1,PA 150,2010
West,1,2,PA 150,2010
West,1,3,PA 150,2010
