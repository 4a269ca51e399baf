#!/bin/sh
# Tests the output and exit codes of the built program, $PROGRAM. It runs in an empty folder.
set -eu

# Runs a command, saves what it prints in the files out and err, and checks its exit code.
expect_exit() {
  expected_code=$1
  shift
  code=0
  "$@" > out 2> err || code=$?
  if [ "$code" != "$expected_code" ]; then
    echo "$*: expected exit code $expected_code, but got $code: $(cat err)"
    exit 1
  fi
}

expect_text() {
  grep -qF -- "$2" "$1" || { echo "expected '$2' in $1, but got: $(cat "$1")"; exit 1; }
}

expect_exit 0 "$PROGRAM" generate --out world
expect_exit 0 "$PROGRAM" map world
expect_text out 'Keeping 809 of 17,107 chunks'

# A second trim finds nothing more to drop. Shells add these slashes when they complete a name.
expect_exit 0 "$PROGRAM" trim world/ --out small/
ln -s small latest
expect_exit 0 "$PROGRAM" trim latest --out smaller
diff -r small smaller

expect_exit 1 "$PROGRAM" trim small --out latest/inside
expect_text err 'is inside'

expect_exit 1 "$PROGRAM" restore small world --area 0,0 1,1 --out latest/inside
expect_text err 'is inside small'

# A link to a name that's still free can't lead a copy into the world either.
ln -s small/inside dangling
expect_exit 1 "$PROGRAM" trim small --out dangling
expect_text err 'already exists'
diff -r small smaller

# A private world's copy has the permissions of any new folder and file.
umask 022
chmod -R go= small
expect_exit 0 "$PROGRAM" trim small --out public
ls -ld public public/r.0.0.region | cut -c 1-10 > modes
printf 'drwxr-xr-x\n-rw-r--r--\n' | diff - modes

mkdir linked
ln -s ../world/r.0.0.region linked/
expect_exit 1 "$PROGRAM" trim linked --out copy
expect_text err 'linked/r.0.0.region'
[ ! -e copy ]

# A file that can't be read isn't damage, even in a backup that isn't needed.
expect_exit 1 "$PROGRAM" check linked
expect_text err 'linked/r.0.0.region'
[ ! -s out ]
expect_exit 1 "$PROGRAM" repair small linked --out copy
expect_text err 'linked/r.0.0.region'
[ ! -e copy ]

# Only Linux can tell that the game still has a file open.
if [ "$(uname)" = Linux ]; then
  expect_exit 1 "$PROGRAM" trim small --out copy 3>> small/r.0.0.region
  expect_text err 'small/r.0.0.region: another program has it open for writing'
  [ ! -e copy ]
  expect_exit 0 "$PROGRAM" map small 3>> small/r.0.0.region
  expect_exit 0 "$PROGRAM" check small 3>> small/r.0.0.region
  for name in small world; do
    expect_exit 1 "$PROGRAM" repair small world --out copy 3>> $name/r.0.0.region
    expect_text err "$name/r.0.0.region: another program has it open for writing"
    [ ! -e copy ]
  done

  mv smaller/r.0.0.region smaller/home.dat
  for target in home.dat "$(pwd -P)/smaller/home.dat"; do
    ln -sf "$target" smaller/r.0.0.region
    expect_exit 1 "$PROGRAM" trim smaller --out copy 3>> smaller/r.0.0.region
    expect_text err 'smaller/r.0.0.region: another program has it open for writing'
    [ ! -e copy ]
  done
fi

# A repair mends a region file that another region's has overwritten.
cp -r world hurt
cp hurt/r.3.3.region hurt/r.0.0.region
expect_exit 0 "$PROGRAM" repair hurt world --out fixed
expect_text out 'From world: 1,024 chunks (22 changed by a player).'
diff -r fixed world

# A repair only warns of a deleted region's homes, and a restore brings them back.
rm hurt/r.0.0.region
expect_exit 0 "$PROGRAM" repair hurt world
expect_text out 'Changed chunks that only a backup has: 22'
expect_exit 1 "$PROGRAM" repair hurt world --out copy
expect_text err --accept-loss
[ ! -e copy ]
expect_exit 0 "$PROGRAM" restore hurt world --area 0,0 31,31 --out restored
diff -r restored world

expect_exit 1 "$PROGRAM" trim missing --out small
expect_text err 'no such file or folder'

expect_exit 0 "$PROGRAM" --help
expect_text out usage
