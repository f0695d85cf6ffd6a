#!/bin/sh
# Runs the built program on a few small lists, among pipes, links and odd names.
set -eu
. "$(dirname "$0")/helpers.sh"

mkdir lists
printf 'dog\thund\nsun\tsol\n' > lists/Danish.tsv
printf 'dog\thond\nsun\tzon\n' > lists/Dutch.tsv
expect_same "$("$PROGRAM" work lists)" 'Compared 1 pair in 1 block, and loaded 2 lists.'

touch lists/Dutch.tsv
expect_same "$("$PROGRAM" work lists)" 'Compared 0 pairs in 0 blocks, and loaded 0 lists.'

echo 'A pipe or a stray link holds up only its own pairs, and any bytes will do for a name.'
mkfifo lists/Pipe.tsv
ln -s nowhere lists/Broken.tsv
cp lists/Dutch.tsv outside.tsv
ln -s ../outside.tsv lists/Outside.tsv
cp lists/Dutch.tsv "lists/$(printf 'Fran\347ais').tsv"
code=0
"$PROGRAM" work lists > summary 2> warnings || code=$?
expect_same "$code" 1
expect_same "$(cut -d ' ' -f 2 summary)" 2
expect_same "$(grep '^everypair: ' warnings | cut -d : -f 2 | tr -d '\n')" \
  ' Broken.tsv Outside.tsv Pipe.tsv'

echo 'In a matrix, such a name is padded by the bytes that are printed.'
mkdir latin1
cp lists/Dutch.tsv "latin1/$(printf 'Fran\347').tsv"
expect_same "$("$PROGRAM" table latin1 --phylip)" "$(printf '1\nFran\364\217\273\247   0.000000')"

echo 'A link that is planted among the results never lets a worker change a list.'
mkdir original
cp lists/Danish.tsv lists/Dutch.tsv original
for name in block-48.v4 locks; do  # Danish and Dutch are in block 48.
  for kind in hard symbolic; do
    rm -rf planted
    cp -r original planted
    mkdir planted/.everypair
    if [ "$kind" = hard ]; then
      ln planted/Dutch.tsv "planted/.everypair/$name"
    else
      ln -s ../Dutch.tsv "planted/.everypair/$name"
    fi
    code=0
    "$PROGRAM" work planted > /dev/null 2>&1 || code=$?
    if [ "$kind" = hard ]; then expect_same "$code" 0; else expect_same "$code" 2; fi
    diff -r -x .everypair original planted
  done
done

echo 'Nor does it if the results are kept elsewhere, through a link.'
rm -rf planted
cp -r original planted
mkdir elsewhere
ln -s ../elsewhere planted/.everypair
"$PROGRAM" work planted > /dev/null
expect_same "$(ls elsewhere | tr '\n' ' ')" 'block-48.v4 locks '
ln -sf ../planted/Dutch.tsv elsewhere/block-48.v4
ln -s Dutch.tsv planted/block-48.v4
for place in ../elsewhere .; do
  ln -sfn "$place" planted/.everypair
  code=0
  "$PROGRAM" work planted > /dev/null 2>&1 || code=$?
  expect_same "$code" 2
  diff -r -x .everypair -x block-48.v4 original planted
done
