# They Greeted the Cows First

A full-screen terminal game, in which you arrange a farmyard to find out how visiting aliens decide
who is in charge.
