strategy,style
revert-us-1,Mean reversion
trend-oil-2,Trend
revert-eu-3,Mean reversion
revert-jp-4,Mean reversion
trend-bond-5,Trend
carry-bond-6,Carry
trend-us-7,Trend
revert-fx-8,Mean reversion
carry-em-9,Carry
trend-bond-10,Trend
revert-jp-11,Mean reversion
event-fx-12,Event
revert-us-13,Mean reversion
carry-jp-14,Carry
carry-oil-15,Carry
revert-us-16,Mean reversion
vol-gold-17,Volatility
carry-oil-18,Carry
revert-em-19,Mean reversion
carry-fx-20,Carry
carry-fx-21,Carry
value-oil-22,Value
trend-gold-23,Trend
value-eu-24,Value
