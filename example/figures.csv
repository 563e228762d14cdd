figure,fed_by,tolerance
employer_contribution,,
contributions_tax,employer_contribution,
minimum_drawdown,,
admin_fee,,
earnings,employer_contribution contributions_tax minimum_drawdown,0.02
closing_balance,employer_contribution contributions_tax minimum_drawdown admin_fee earnings,0.02
