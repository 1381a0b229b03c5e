plot,row,position,variety,planted
North,1,1,Amelonado,2005
North,1,2,ICS 1,2005
North,1,3,IMC 67,2005
North,1,4,SCA 6,2005
North,2,1,SCA 6,2005
North,2,2,,
North,2,3,Amelonado,2005
North,2,4,ICS 1,2005
North,3,1,IMC 67,2005
North,3,2,Amelonado,2005
North,3,3,ICS 1,2005
North,3,4,SCA 6,2005
River,1,1,PA 150,2010
River,1,2,PA 150,2010
River,2,1,PA 150,2010
River,2,2,PA 150,2010
