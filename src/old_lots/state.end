
863715241 14432 24 2 4847
