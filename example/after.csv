case,account,age,salary,opening_balance,employer_contribution,contributions_tax,minimum_drawdown,admin_fee,earnings,closing_balance
M01,accumulation,24,58000,4200,6960.00,1044.00,,56.20,465.27,10525.07
M02,accumulation,31,91000,64000,10920.00,1638.00,,116.00,4461.66,77627.66
M03,accumulation,45,132000,210000,15840.00,2376.00,,262.00,14087.58,237289.58
M04,accumulation,58,76000,305000,9120.00,1368.00,,357.00,20076.94,332471.94
M05,accumulation,67,45000,180000,5400.00,810.00,,232.00,11849.18,196207.18
M06,inactive,39,,5100,0.00,0.00,,57.10,331.51,5374.41
M07,inactive,70,,88000,0.00,0.00,,140.00,5720.01,93580.01
M08,pension,62,,520000,0.00,0.00,20800.00,402.00,33124.00,531922.00
M09,pension,65,,410000,0.00,0.00,16400.00,402.00,26117.00,419315.00
M10,pension,71,,655000,0.00,0.00,26200.00,402.00,41723.50,670121.50
M11,pension,74,,97000,0.00,0.00,3880.00,149.00,6178.90,99149.90
M12,pension,78,,240000,0.00,0.00,14400.00,292.00,15132.00,240440.00
