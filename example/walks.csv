plot,year,walk
River,2019,top-left-rows-snake
