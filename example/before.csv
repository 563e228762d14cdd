case,account,age,salary,opening_balance,employer_contribution,contributions_tax,minimum_drawdown,admin_fee,earnings,closing_balance
M01,accumulation,24,58000,4200,6670.00,1000.50,,56.20,457.26,10270.56
M02,accumulation,31,91000,64000,10465.00,1569.75,,116.00,4449.10,77228.35
M03,accumulation,45,132000,210000,15180.00,2277.00,,262.00,14069.35,236710.35
M04,accumulation,58,76000,305000,8740.00,1311.00,,357.00,20066.44,332138.44
M05,accumulation,67,45000,180000,5175.00,776.25,,232.00,11842.96,196009.71
M06,inactive,39,,5100,0.00,0.00,,57.10,331.50,5374.40
M07,inactive,70,,88000,0.00,0.00,,140.00,5720.00,93580.00
M08,pension,62,,520000,0.00,0.00,20800.00,402.00,33124.00,531922.00
M09,pension,65,,410000,0.00,0.00,20500.00,402.00,25983.75,415081.75
M10,pension,71,,655000,0.00,0.00,32750.00,402.00,41510.62,663358.62
M11,pension,74,,97000,0.00,0.00,4850.00,149.00,6147.38,98148.38
M12,pension,78,,240000,0.00,0.00,14400.00,292.00,15132.00,240440.00
