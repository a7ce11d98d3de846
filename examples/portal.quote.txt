FIXED PRICE QUOTE
Customer portal for Żuraw S.A.

Net price    193 296,00 zł
VAT 23%       44 458,08 zł
Gross price  237 754,08 zł

ASSUMPTIONS
- The price pays for 120,81 person-days at 1 600,00 zł net a day.
- Confidence is 80%: that effort was enough for the whole project in at least
  that share of the trials.
- Trials: 10 000. Seed: 1.
- Another seed could give about 191 776,00 to 194 944,00 zł net.
- Before risks, a task takes between its low and high estimates, following a
  triangular distribution that peaks at its likely one.
- A shared risk strikes all of its tasks together, and enlarges each by its
  impact. The impacts of several risks on one task add up.
- Otherwise tasks and risks are independent. No other risk is priced.

RANGE OF TOTAL EFFORT
Confidence  Person-days
       10%        81,94
       25%        87,73
       50%        97,86
       75%       116,62
       90%       130,40
       95%       137,26
       99%       149,41

OPTIONAL FEATURES
Feature        In the price     Adds, net
BLIK payments  yes            9 360,00 zł
KSeF invoices  yes           27 072,00 zł
Mobile app     no            39 632,00 zł

SHARED RISKS
Risk             Chance  Impact     Adds, net
Late client API     35%    +60%  34 400,00 zł
Dirty data          25%    +50%   4 368,00 zł
Slow sign-off       50%    +15%   2 560,00 zł

Together the risks add 43 952,00 zł net. The amount beside a feature or
a risk is for changing that one alone, so those amounts can't be added up.

TASKS IN THE PRICE
Task                  Low  Likely  High  Feature        Risks
Acceptance tests        5       8    14  -              Late client API, Slow sign-off
Accounts and sign-in    4       6    10  -              -
Analysis and design     8      10    16  -              Slow sign-off
Data migration          4     7,5    18  -              Dirty data
ERP synchronization    10      16    32  -              Late client API
Invoice exchange        6       9    18  KSeF invoices  Late client API
Order history           8      12    22  -              Dirty data, Late client API
Payment gateway         3       5     9  BLIK payments  -

TASKS NOT IN THE PRICE
Task           Low  Likely  High  Feature     Risks
Phone screens   12      18    30  Mobile app  Slow sign-off
Store release    1       2     6  Mobile app  -
