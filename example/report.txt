Lakeside Clean Cooking
Totals to date, after the survey: Household visits, March 2025

Year  Issued  Supported  Overissued  Canceled  Voided  Surplus  Unsold left  Reserve left
2022   4,780      4,149         631       280     351        0            0             0
2023   6,800      5,082       1,718       400   1,318        0            0             0
2024   5,900      5,890          10        10       0        0            0             0

Future year  Forecast  Promised
2025            4,543       333

Overissued                     2,359
  canceled from unsold stock     110
  canceled from the reserve      580
  replaced from unsold stock     590
  replaced from the reserve      300
  promised from future issues    333
  refunded, for 1,053.00 USD     117
  still owed                     329

Still owed to                  Credits
Cedar Foods, sale C-1 of 2023      329

Statement for Alder Air
  Sale A-1: 3,000 bought, of 2022
    confirmed  2,766  2022-000001 to 2022-002766
    replaced     234  2024-005001 to 2024-005234, from unsold stock
    now void          2022-002767 to 2022-003000
  Sale A-2: 4,800 bought, of 2023
    confirmed  3,811  2023-000001 to 2023-003811
    replaced     356  2024-005235 to 2024-005590, from unsold stock
    replaced     300  2024-005591 to 2024-005890, from the reserve
    promised     333  from the issue for 2025
    now void          2023-003812 to 2023-004800
  Refund to date: 0.00 USD

Statement for Birch Bank
  Sale B-1: 1,500 bought, of 2022
    confirmed  1,383  2022-003001 to 2022-004383
    refunded     117  1,053.00 USD
    now void          2022-004384 to 2022-004500
  Refund to date: 1,053.00 USD

Statement for Cedar Foods
  Sale C-1: 1,600 bought, of 2023
    confirmed   1,271  2023-004801 to 2023-006071
    still owed    329
    now void           2023-006072 to 2023-006400
  Refund to date: 0.00 USD

Statement for Dune Travel
  Sale D-1: 5,000 bought, of 2024
    confirmed  5,000  2024-000001 to 2024-005000
  Refund to date: 0.00 USD
