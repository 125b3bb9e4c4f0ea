calendar Vale
  week Workday, Marketday, Restday
  month Frost 30 days
  month Sun 30 days

moon Pale every 20 days, full on 14 Frost 1 in Vale

campaign The Uprising
  start 1 Frost 1 in Vale
  turns 18 of 10 days

event Blood Market
  when Pale is full and Marketday in Vale

event Prophecy
  foretells Blood Market
  gap 1 turn

event Riot
  follows Blood Market
  gap 3 to 10 days
  when Restday in Vale
  at most 2 times

event Coronation
  follows Riot
  when 1 Sun in Vale
  at most 1 time

event Ancient Curse
  foretells Coronation
  gap 5 to 9 turns
