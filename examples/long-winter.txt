calendar Vale
  week Workday, Marketday, Restday
  month Frost 30 days
  festival Lamps
  month Sun 30 days
  season Winter from 1 Frost
  season Summer from 1 Sun

moon Pale every 12 days, full on 2 Frost 1 in Vale
moon Ember every 8 days, full on 6 Frost 1 in Vale

campaign The Long Winter
  start 1 Frost 1 in Vale
  turns 24 of 10 days

event Blood Market
  when Pale is full and Ember is full
  when Marketday in Vale and Winter in Vale
