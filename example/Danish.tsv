I	jeg
you	du
we	vi
one	en
two	to
fish	fisk
dog	hund
tree	træ
blood	blod
horn	horn
ear	øre
eye	øje
nose	næse
tooth	tand
tongue	tunge
hand	hånd
knee	knæ
sun	sol
star	stjerne
water	vand
stone	sten
fire	ild
night	nat
name	navn
