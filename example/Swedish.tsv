I	jag
you	du
we	vi
one	en
two	två
fish	fisk
dog	hund
tree	träd
blood	blod
horn	horn
ear	öra
eye	öga
nose	näsa
tooth	tand
tongue	tunga
hand	hand
knee	knä
sun	sol
star	stjärna
water	vatten
stone	sten
fire	eld
night	natt
name	namn
