17:59:50:00  prepare  Skiing
17:59:50:00  prepare  Aurora
17:59:50:00  ON AIR   Holding picture
18:00:00:00  ON AIR   Skiing
18:00:00:01  prepare  News trailer
18:00:00:01  prepare  Magazine
18:46:38:07  ended    Skiing
18:46:38:07  dropping Skiing trailer
18:46:38:07  dropping Drama trailer
18:46:38:07  ON AIR   News trailer
18:46:58:07  ON AIR   Magazine
18:46:58:08  prepare  News
18:50:00:00  taken    News flash
18:50:00:00  release  News
18:50:00:00  prepare  News flash
18:50:00:00  prepare  Rest of the magazine, from frame 4593
18:50:02:00  ON AIR   News flash
18:50:32:00  ended    News flash
18:50:32:00  ON AIR   Rest of the magazine
18:50:32:01  prepare  News
18:55:00:00  failed   Aurora
18:55:00:00  release  Aurora
18:55:00:00  prepare  Ferry
18:59:23:07  prepare  Drama promo
18:59:28:07  ON AIR   Drama promo
19:00:00:00  ON AIR   News
