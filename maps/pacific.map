# An imaginary Pacific. The capacities are small, so that one machine can crowd them.
station tokyo
station guam
station sydney
station hawaii
station oregon

#       name     from   to     length capacity shares
segment northern tokyo  oregon 8000km 100Mbps  kaiyo=60 redwood=40
segment mariana  tokyo  guam   2700km 80Mbps   kaiyo=50 redwood=20 moana=30
segment central  guam   hawaii 6200km 40Mbps   kaiyo=25 moana=75
segment aloha    hawaii oregon 4200km 60Mbps   kaiyo=30 redwood=30 moana=40
segment coral    guam   sydney 6500km 20Mbps   redwood=50 moana=50
segment southern sydney hawaii 8500km 30Mbps   redwood=25 moana=75
