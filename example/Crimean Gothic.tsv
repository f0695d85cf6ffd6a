I	ich
you	?
we	?
one	ene
two	tua
fish	fisct
dog	?
tree	?
blood	plut
horn	?
ear	?
eye	oeghene
nose	?
tooth	?
tongue	?
hand	handa
knee	?
sun	sunne
star	stern
water	?
stone	?
fire	?
night	?
name	?
