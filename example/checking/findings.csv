plot,year,number,row,position,tree
East,2020,1,1,1,same
East,2021,3,1,3,same
West,2021,1,1,3,
