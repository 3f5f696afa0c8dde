id,residents,wkt
kiosk,1,"POLYGON ((253001 9854001,253003 9854001,253003 9854003,253001 9854003,253001 9854001))"
home,5,"POLYGON ((253008 9854001,253013 9854001,253013 9854004,253008 9854004,253008 9854001))"
misdrawn,3,"POLYGON ((253014 9854005,253018 9854009,253018 9854005,253014 9854009,253014 9854005))"
flats,20,"POLYGON ((253004 9854011,253016 9854011,253016 9854019,253004 9854019,253004 9854011),(253006 9854013,253011 9854013,253011 9854017,253006 9854017,253006 9854013))"
