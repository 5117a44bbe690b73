ticker,issuer,lender,shares,expires
AAPL,Apple Inc.,Northbank,50000,2099-01-02T16:00:00-05:00
AAPL,Apple Inc.,Harbor Trust,20000,2020-01-02T16:00:00-05:00
AMAT,Applied Materials Inc.,Harbor Trust,8000,2099-01-02T16:00:00-05:00
BAC,Bank of America Corp.,Elm Custody,120000,2099-01-02T16:00:00-05:00
BMO,Bank of Montreal,Northbank,4000,2099-01-02T16:00:00-05:00
F,Ford Motor Co.,Elm Custody,90000,2099-01-02T16:00:00-05:00
GME,GameStop Corp.,Harbor Trust,1500,2020-01-02T16:00:00-05:00
NVO,Novo Nordisk A/S,Northbank,6500,2099-01-02T16:00:00-05:00
TSLA,Tesla Inc.,Northbank,3000,2099-01-02T16:00:00-05:00
TSLA,Tesla Inc.,Elm Custody,1200,2099-01-02T12:00:00-05:00
