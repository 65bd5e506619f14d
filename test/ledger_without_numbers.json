{"journal":[{"currency":"USD"},{"issue":{"year":2022,"credits":4780,"reserve":240}},{"issue":{"year":2023,"credits":6800,"reserve":340}},{"issue":{"year":2024,"credits":5900,"reserve":300}},{"sell":{"id":"A-1","buyer":"Alder Air","year":2022,"credits":3000,"price":8.50,"accepts":[2023,2024],"if_not_replaced":"refund"}},{"sell":{"id":"B-1","buyer":"Birch Bank","year":2022,"credits":1500,"price":9.00,"accepts":[2022,2023],"if_not_replaced":"refund"}},{"sell":{"id":"A-2","buyer":"Alder Air","year":2023,"credits":4800,"price":7.25,"accepts":[2024,2025],"if_not_replaced":"refund"}},{"sell":{"id":"C-1","buyer":"Cedar Foods","year":2023,"credits":1600,"price":7.00,"accepts":[2023],"if_not_replaced":"wait"}},{"sell":{"id":"D-1","buyer":"Dune Travel","year":2024,"credits":5000,"price":6.00,"accepts":[2025],"if_not_replaced":"refund"}},{"cancel":[2022,"unsold",40]},{"cancel":[2022,"reserve",240]},{"void":[0,234]},{"void":[1,117]},{"cancel":[2023,"unsold",60]},{"cancel":[2023,"reserve",340]},{"void":[2,989]},{"void":[3,329]},{"cancel":[2024,"unsold",10]},{"replace":[0,2024,"unsold",234]},{"replace":[2,2024,"unsold",356]},{"replace":[2,2024,"reserve",300]},{"promise":[2,2025,333]},{"refund":[1,117]},{"issue":{"year":2025,"credits":4500,"reserve":225}},{"release":[2,2025,333]},{"replace":[2,2025,"unsold",333]},{"sell":{"id":"E-1","buyer":"Elm Energy","year":2025,"credits":3000,"price":6.50,"accepts":[2026],"if_not_replaced":"refund"}},{"void":[0,71]},{"void":[1,35]},{"void":[2,114]},{"void":[3,38]},{"void":[4,235]},{"void":[5,11]},{"void":[6,17]},{"void":[7,14]},{"cancel":[2025,"unsold",329]},{"replace":[2,2025,"unsold",145]},{"replace":[4,2025,"unsold",235]},{"refund":[0,82]},{"refund":[1,35]}]}
