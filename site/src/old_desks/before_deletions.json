{"zone_name":"UTC","hours":{"week":[{"is_open":true,"opens":540,"closes":1020},{"is_open":true,"opens":540,"closes":1020},{"is_open":true,"opens":540,"closes":1020},{"is_open":true,"opens":540,"closes":1020},{"is_open":true,"opens":540,"closes":1020},{"is_open":false,"opens":540,"closes":1020},{"is_open":false,"opens":540,"closes":1020}],"holidays":[]},"promises":{"by_priority":[{"reply":60,"solution":240},{"reply":120,"solution":480},{"reply":240,"solution":960},{"reply":480,"solution":2400}]},"tickets":[{"stet_version":2,"id":101,"details":{"subject":"Printer","customer":"Ann"},"priority":"normal","column":"new","reply":{"ledger":{"from":30064860,"to":30064860,"stretches":[],"counted":0,"excused":0},"allowed":240},"solution":{"ledger":{"from":30064860,"to":30064860,"stretches":[],"counted":0,"excused":0},"allowed":960},"history":[{"at":30064860,"what":{"received":"normal"}}],"baseline":{"at":30064860,"history_size":1,"priority":"normal","column":"new","reply":{"allowed":240},"solution":{"allowed":960}},"withdrawals":[]},{"stet_version":2,"id":102,"details":{"subject":"Win a prize","customer":"Ann"},"priority":"normal","column":"new","reply":{"ledger":{"from":30064860,"to":30064860,"stretches":[],"counted":0,"excused":0},"allowed":240},"solution":{"ledger":{"from":30064860,"to":30064860,"stretches":[],"counted":0,"excused":0},"allowed":960},"history":[{"at":30064860,"what":{"received":"normal"}}],"baseline":{"at":30064860,"history_size":1,"priority":"normal","column":"new","reply":{"allowed":240},"solution":{"allowed":960}},"withdrawals":[]}],"hours_version":0,"eras":[]}
