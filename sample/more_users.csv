date,customer,action,plan,users,until
2026-04-01,fern,subscribe,team,2,
2026-04-29,fern,add_users,,1,
2026-05-01,gale,subscribe,team,4,
2026-05-11,gale,add_users,,1,
2026-05-21,gale,add_users,,2,
