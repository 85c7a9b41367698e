{"zone_name":"UTC","hours":{"week":[{"is_open":true,"opens":540,"closes":1020},{"is_open":true,"opens":540,"closes":1020},{"is_open":true,"opens":540,"closes":1020},{"is_open":true,"opens":540,"closes":1020},{"is_open":true,"opens":540,"closes":1020},{"is_open":false,"opens":540,"closes":1020},{"is_open":false,"opens":540,"closes":1020}],"holidays":[]},"promises":{"by_priority":[{"reply":60,"solution":240},{"reply":120,"solution":480},{"reply":240,"solution":960},{"reply":480,"solution":2400}]},"tickets":[{"id":101,"details":{"subject":"Printer","customer":"Ann"},"priority":"normal","column":"new","reply":{"ledger":{"from":30064860,"to":30064920,"stretches":[{"from":30064860,"to":30064920,"reason":{"counted":"new"}}],"counted":60,"excused":0},"allowed":240},"solution":{"ledger":{"from":30064860,"to":30064920,"stretches":[{"from":30064860,"to":30064920,"reason":{"counted":"new"}}],"counted":60,"excused":0},"allowed":960},"history":[{"at":30064860,"what":{"received":"normal"}}]},{"id":102,"details":{"subject":"Scanner","customer":"Ann"},"priority":"high","column":"customer","replied_at":30064920,"reply":{"ledger":{"from":30064860,"to":30064920,"stretches":[{"from":30064860,"to":30064920,"reason":{"counted":"new"}}],"counted":60,"excused":0},"allowed":120},"solution":{"ledger":{"from":30064860,"to":30064920,"stretches":[{"from":30064860,"to":30064920,"reason":{"counted":"new"}}],"counted":60,"excused":0},"allowed":480},"history":[{"at":30064860,"what":{"received":"low"}},{"at":30064920,"what":{"prioritized":"high"}},{"at":30064920,"what":"replied"},{"at":30064920,"what":{"moved":"customer"}}]}],"hours_version":0}
