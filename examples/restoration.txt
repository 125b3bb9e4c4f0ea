calendar Vale
  week Workday, Marketday, Restday
  month Frost 30 days
  festival Lamps
  month Sun 30 days
  reign Ann from 3 Frost 400
  reign Bran from 10 Frost 404
  reign Ann from 20 Sun 409

campaign The Restoration
  start 1 Frost 404 in Vale
  turns 7 of 61 days
