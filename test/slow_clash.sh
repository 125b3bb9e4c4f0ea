#!/bin/sh
# Has the built program, $PROGRAM, warn of clashes whose cycles don't repeat together in the ten
# million days that are searched. An event's other lines shouldn't add much to the time.
set -eu
. "$(dirname "$0")/helpers.sh"

# Prints the Salt War, with the first line of a new event in place of its own events.
salt_war() {
  sed '/^event /,$d' "$(dirname "$0")/../examples/salt-war.txt"
  echo 'event Slow'
}

# Reads an event's lines, of which the first two clash. $1 is what the warning should blame.
warns_soon() {
  cat > lines
  { salt_war; sed 2q lines; } > clash
  { salt_war; cat lines; } > whole

  began=$(date +%s)
  "$PROGRAM" almanac clash > out 2> err
  seconds=$((2 * ($(date +%s) - began + 1)))

  for run in '1 check whole' '1 find whole Slow' '0 almanac whole'; do
    code=0
    (ulimit -t "$seconds"; exec "$PROGRAM" ${run#* }) > out 2> err || code=$?
    same "$code ${run#* }" "$run"
    same "$(sed -n 2p err)" "  These never hold together in that time: $1"
    same "$(sed -n 3p err)" "  Nor does it occur within 10,000,000 days after the campaign."
  done
}

warns_soon 'Marketday in Averon or Oar in Salt Isles; Sunday in Averon; not Oar in Salt Isles' <<END
  when Marketday in Averon or Oar in Salt Isles
  when Sunday in Averon and not Oar in Salt Isles
  when not Yule in Averon and not Midwinter in Averon and not Midsummer in Averon
  when not Winter in Averon and not Drowned Moon in Salt Isles and not Gale in Salt Isles
  when not Great Fair and not Comet and Selune is not full and Vesh is not new
  when Aldric II in Averon and Ysolde in Salt Isles and after turn 2
END

warns_soon 'Marketday in Averon or Selune is full; Restday in Averon; Selune is not full' <<END
  when Marketday in Averon or Selune is full
  when Restday in Averon and Selune is not full
  when not Great Fair and not Comet and Vesh is not new
  when not Winter in Averon and not Oar in Salt Isles
END
