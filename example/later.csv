case,account,age,salary,opening_balance,employer_contribution,contributions_tax,minimum_drawdown,admin_fee,earnings,closing_balance
M01,accumulation,24,58000,4200,6960.00,1113.60,,56.20,463.01,10453.21
M02,accumulation,31,91000,64000,10920.00,1747.20,,116.00,4458.11,77514.91
M03,accumulation,45,132000,210000,15840.00,2534.40,,262.00,14082.43,237126.03
M04,accumulation,58,76000,305000,9120.00,1459.20,,367.00,20073.98,332367.78
M05,accumulation,67,45000,180000,5400.00,864.00,,232.00,11847.42,196151.42
M06,inactive,39,,5100,0.00,0.00,,57.10,331.51,5374.41
M07,inactive,70,,88000,0.00,0.00,,140.00,5720.01,93580.01
M08,pension,62,,520000,0.00,0.00,20800.00,412.00,33124.00,531912.00
M09,pension,65,,410000,0.00,0.00,20500.00,412.00,25983.75,415071.75
M10,pension,71,,655000,0.00,0.00,32750.00,412.00,41510.62,663348.62
M11,pension,74,,97000,0.00,0.00,4850.00,149.00,6147.38,98148.38
M12,pension,78,,240000,0.00,0.00,14400.00,292.00,15132.00,240440.00
