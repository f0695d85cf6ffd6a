I	I
you	you
we	we
one	one
two	two
fish	fish
dog	dog, hound
tree	tree
blood	blood
horn	horn
ear	ear
eye	eye
nose	nose
tooth	tooth
tongue	tongue
hand	hand
knee	knee
sun	sun
star	star
water	water
stone	stone
fire	fire
night	night
name	name
