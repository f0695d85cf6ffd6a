I	ich
you	du
we	wir
one	eins
two	zwei
fish	fisch
dog	hund
tree	baum
blood	blut
horn	horn
ear	ohr
eye	auge
nose	nase
tooth	zahn
tongue	zunge
hand	hand
knee	knie
sun	sonne
star	stern
water	wasser
stone	stein
fire	feuer
night	nacht
name	name
