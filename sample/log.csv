date,customer,action,plan,users,until
2026-01-31,acme,subscribe,team,5,
2026-03-01,dune,subscribe,business,10,
2026-03-01,dune,pause,,,
2026-04-01,bolt,subscribe,basic,3,
2026-04-01,cask,subscribe,team,8,
2026-04-01,echo,subscribe,team,2,
2026-04-02,cask,downgrade,basic,,2026-10-01
2026-04-11,echo,pause,,,2026-07-01
2026-04-16,bolt,add_users,,2,
2026-06-11,echo,add_users,,1,
2026-06-16,cask,upgrade,business,,
