{"journal":[{"settlement":["Test","test"]},{"currency":"USD"},{"issue":{"year":2022,"credits":300,"reserve":0}},{"issue":{"year":2023,"credits":100,"reserve":50}},{"sell":{"id":"A","buyer":"Alder Air","year":2022,"credits":100,"price":5.00,"accepts":[2023,2024],"if_not_replaced":"refund"}},{"sell":{"id":"B","buyer":"Alder  Air","year":2022,"credits":100,"price":5.00,"accepts":[2023,2024],"if_not_replaced":"refund"}},{"sell":{"id":"C","buyer":"Noor\u200f","year":2022,"credits":100,"price":5.00,"accepts":[2023],"if_not_replaced":"refund"}},{"void":[0,50]},{"void":[1,50]},{"void":[2,50]},{"promise":[0,2024,50]},{"replace":[1,2023,"reserve",50]},{"replace":[2,2023,"unsold",50]}]}
