{"zone_name":"UTC","hours":{"week":[{"is_open":true,"opens":540,"closes":1020},{"is_open":true,"opens":540,"closes":1020},{"is_open":true,"opens":540,"closes":1020},{"is_open":true,"opens":540,"closes":1020},{"is_open":true,"opens":540,"closes":1020},{"is_open":false,"opens":540,"closes":1020},{"is_open":false,"opens":540,"closes":1020}],"holidays":[]},"promises":{"by_priority":[{"reply":60,"solution":240},{"reply":120,"solution":480},{"reply":240,"solution":960},{"reply":480,"solution":2400}]},"tickets":[{"id":101,"details":{"subject":"Printer","customer":"Ann"},"priority":"low","column":"new","replied_at":30065345,"reply":{"ledger":{"from":30064860,"to":30065345,"stretches":[{"from":30064860,"to":30065340,"reason":{"counted":"new"}},{"from":30065340,"to":30065345,"reason":"closed"}],"counted":480,"excused":5},"allowed":480,"miss":{"at":30065340,"allowed":480}},"solution":{"ledger":{"from":30064860,"to":30065345,"stretches":[{"from":30064860,"to":30065340,"reason":{"counted":"new"}},{"from":30065340,"to":30065345,"reason":"closed"}],"counted":480,"excused":5},"allowed":2400},"history":[{"at":30064860,"what":{"received":"low"}},{"at":30065345,"what":"replied"}]},{"id":102,"details":{"subject":"Scanner","customer":"Ann"},"priority":"low","column":"new","reply":{"ledger":{"from":30064860,"to":30065345,"stretches":[{"from":30064860,"to":30065340,"reason":{"counted":"new"}},{"from":30065340,"to":30065345,"reason":"closed"}],"counted":480,"excused":5},"allowed":480,"miss":{"at":30065340,"allowed":480}},"solution":{"ledger":{"from":30064860,"to":30065345,"stretches":[{"from":30064860,"to":30065340,"reason":{"counted":"new"}},{"from":30065340,"to":30065345,"reason":"closed"}],"counted":480,"excused":5},"allowed":2400},"history":[{"at":30064860,"what":{"received":"low"}}]}],"hours_version":0}
