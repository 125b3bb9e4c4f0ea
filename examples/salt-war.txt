# The Salt War: a campaign for two kingdoms under two moons.

calendar Averon
  week Sunday, Moonday, Forgeday, Marketday, Fieldday, Restday
  month Frost 45 days
  festival Midwinter
  month Thaw 45 days
  month Seed 45 days
  month Bloom 45 days
  festival Midsummer
  festival Kingsmoot 0 days
  month Highsun 45 days
  month Harvest 45 days
  month Leaffall 45 days
  month Dusk 45 days
  festival Yule 3 days
  leap 1 day in Kingsmoot every 4 years, except every 100, unless every 400
  anchor Forgeday, 1 Frost 412 is day 0
  season Spring from 23 Thaw
  season Summer from 23 Bloom
  season Autumn from 23 Harvest
  season Winter from 23 Dusk
  reign Maud from 12 Seed 371
  interregnum from 3 Dusk 398
  reign Aldric II from Midwinter 400

calendar Salt Isles
  week Net, Oar, Sail, Keel, Hearth
  month Ebb 59 days
  month Herring 59 days
  month Calm 59 days
  month Flood 59 days
  month Gale 59 days
  month Wrack 59 days
  month Drowned Moon 0 days
  leap 30 days in Drowned Moon in years 3, 6, 8, 11, 14, 17, 19 of 19
  anchor Oar, 1 Ebb 88 is 20 Thaw 412 in Averon
  reign Ysolde from 7 Gale 85

moon Selune every 29.53 days, full on Midwinter 412 in Averon
moon Vesh every 11.25 days, new on day 42
cycle Great Fair every 91 days for 4 days from 44 Frost 412 in Averon
cycle Comet every 2777 days for 20 days from 1 Seed 409 in Averon

campaign The Salt War
  start 1 Frost 412 in Averon
  turns 48 of 30 days

event Blood Market
  when Selune is full and Vesh is full
  when Marketday in Averon and Winter in Averon

event The King's Peace
  when Midwinter in Averon or Yule in Averon or Kingsmoot in Averon

event Smugglers' Tide
  when Selune is new and (Sail in Salt Isles or Keel in Salt Isles) and not Summer in Averon

event Fair of Strangers
  when Great Fair and after turn 2 and before turn 14

event The Hairy Star
  when Comet

event Midwinter Market
  when Midwinter in Averon and Marketday in Averon and Aldric II in Averon
