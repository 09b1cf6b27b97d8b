devices studio ann
pick studio veil
sync studio ann
offline ann
pick ann veil
unpick studio veil
show
online ann
sync ann studio
show
