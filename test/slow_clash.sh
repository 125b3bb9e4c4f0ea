#!/bin/sh
# Has the built program, $PROGRAM, warn of clashes whose cycles don't repeat together in the ten
# million days that are searched. An event's other lines shouldn't add much to the time.
set -eu

same() {
  [ "$1" = "$2" ] || { echo "expected: $2"; echo "but got:  $1"; exit 1; }
}

salt_war() {
  cat <<END
calendar Averon
  week Sunday, Moonday, Forgeday, Marketday, Fieldday, Restday
  month Frost 45 days
  festival Midwinter
  month Thaw 45 days
  month Seed 45 days
  month Bloom 45 days
  festival Midsummer
  festival Kingsmoot 0 days
  month Highsun 45 days
  month Harvest 45 days
  month Leaffall 45 days
  month Dusk 45 days
  festival Yule 3 days
  leap 1 day in Kingsmoot every 4 years, except every 100, unless every 400
  anchor Forgeday, 1 Frost 412 is day 0
  season Spring from 23 Thaw
  season Summer from 23 Bloom
  season Autumn from 23 Harvest
  season Winter from 23 Dusk
  reign Maud from 12 Seed 371
  interregnum from 3 Dusk 398
  reign Aldric II from Midwinter 400
calendar Salt Isles
  week Net, Oar, Sail, Keel, Hearth
  month Ebb 59 days
  month Herring 59 days
  month Calm 59 days
  month Flood 59 days
  month Gale 59 days
  month Wrack 59 days
  month Drowned Moon 0 days
  leap 30 days in Drowned Moon in years 3, 6, 8, 11, 14, 17, 19 of 19
  anchor Oar, 1 Ebb 88 is 20 Thaw 412 in Averon
  reign Ysolde from 7 Gale 85
moon Selune every 29.53 days, full on Midwinter 412 in Averon
moon Vesh every 11.25 days, new on day 42
cycle Great Fair every 91 days for 4 days from 44 Frost 412 in Averon
cycle Comet every 2777 days for 20 days from 1 Seed 409 in Averon
campaign The Salt War
  start 1 Frost 412 in Averon
  turns 48 of 30 days
event Slow
END
}

# Reads an event's lines, of which the first two clash. $1 is what the warning should blame.
warns_soon() {
  cat > lines
  { salt_war; sed 2q lines; } > clash
  { salt_war; cat lines; } > whole

  began=$(date +%s)
  "$PROGRAM" almanac clash > out 2> err
  seconds=$((2 * ($(date +%s) - began + 1)))

  for run in '1 check whole' '1 find whole Slow' '0 almanac whole'; do
    code=0
    (ulimit -t "$seconds"; exec "$PROGRAM" ${run#* }) > out 2> err || code=$?
    same "$code ${run#* }" "$run"
    same "$(sed -n 2p err)" "  These never hold together in that time: $1"
    same "$(sed -n 3p err)" "  Nor does it occur within 10,000,000 days after the campaign."
  done
}

warns_soon 'Marketday in Averon or Oar in Salt Isles; Sunday in Averon; not Oar in Salt Isles' <<END
  when Marketday in Averon or Oar in Salt Isles
  when Sunday in Averon and not Oar in Salt Isles
  when not Yule in Averon and not Midwinter in Averon and not Midsummer in Averon
  when not Winter in Averon and not Drowned Moon in Salt Isles and not Gale in Salt Isles
  when not Great Fair and not Comet and Selune is not full and Vesh is not new
  when Aldric II in Averon and Ysolde in Salt Isles and after turn 2
END

warns_soon 'Marketday in Averon or Selune is full; Restday in Averon; Selune is not full' <<END
  when Marketday in Averon or Selune is full
  when Restday in Averon and Selune is not full
  when not Great Fair and not Comet and Vesh is not new
  when not Winter in Averon and not Oar in Salt Isles
END
