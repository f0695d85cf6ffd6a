I	ik
you	jij
we	wij
one	een
two	twee
fish	vis
dog	hond
tree	boom
blood	bloed
horn	hoorn
ear	oor
eye	oog
nose	neus
tooth	tand
tongue	tong
hand	hand
knee	knie
sun	zon
star	ster
water	water
stone	steen
fire	vuur
night	nacht
name	naam
