Deal,Rep,Close date,Amount
Juniper Health,Liam Doyle,2026-01-09,36650
Orchard Textiles,Keiko Tanaka,2026-01-13,51000
Juniper Hotels,Imani Brooks,2026-01-14,68450
Juniper Freight,Carmen Ruiz,2026-01-19,94400
Yarrow Labs,Elena Petrova,2026-01-23,77000
Alder Hotels,Keiko Tanaka,2026-01-31,25600
Pinecrest Foods,Farid Haddad,2026-02-03,33650
Kestrel Foods,Elena Petrova,2026-02-04,28850
Tidewell Insurance,Amara Okafor,2026-02-04,33350
Yarrow Textiles,Amara Okafor,2026-02-05,25850
Ironwood Bank,Elena Petrova,2026-02-09,65650
Orchard Hotels,Hugo Martin,2026-02-13,40350
Northgate Hotels,Grace Kim,2026-02-14,8600
Meridian Foods,Dev Patel,2026-02-15,51900
Saltmarsh Textiles,Grace Kim,2026-02-15,12550
Ironwood Foods,Elena Petrova,2026-02-19,55000
Cobalt Bank,Grace Kim,2026-02-21,24200
Basalt Energy,Keiko Tanaka,2026-02-22,82150
Westbrook Labs,Imani Brooks,2026-02-22,23150
Dunmore Logistics,Hugo Martin,2026-02-23,15650
Ironwood Media,Dev Patel,2026-02-24,34200
Quarry Energy,Dev Patel,2026-02-26,57350
Orchard Logistics,Carmen Ruiz,2026-02-28,46850
Vantage Textiles,Imani Brooks,2026-02-28,104900
Cobalt Labs,Dev Patel,2026-03-02,55850
Fairlane Robotics,Liam Doyle,2026-03-05,13750
Tidewell Energy,Dev Patel,2026-03-07,43550
Cobalt Media,Ben Lindqvist,2026-03-10,76300
Dunmore Foods,Liam Doyle,2026-03-10,39800
Pinecrest Hotels,Jonas Weber,2026-03-11,7850
Fairlane Labs,Farid Haddad,2026-03-13,64100
Vantage Logistics,Liam Doyle,2026-03-13,65250
Westbrook Hotels,Carmen Ruiz,2026-03-13,47750
Kestrel Media,Jonas Weber,2026-03-14,34500
Alder Robotics,Ben Lindqvist,2026-03-15,46750
Cobalt Insurance,Farid Haddad,2026-03-15,61250
Yarrow Insurance,Amara Okafor,2026-03-17,126050
Upland Health,Jonas Weber,2026-03-19,13400
Redwater Insurance,Grace Kim,2026-03-20,11300
Tidewell Labs,Amara Okafor,2026-03-20,77550
Cobalt Hotels,Ben Lindqvist,2026-03-21,147200
Ironwood Textiles,Elena Petrova,2026-03-25,42400
Orchard Labs,Liam Doyle,2026-03-25,68400
Upland Bank,Grace Kim,2026-03-27,31300
Juniper Bank,Hugo Martin,2026-03-29,11700
Vantage Robotics,Jonas Weber,2026-03-30,30850
Dunmore Labs,Imani Brooks,2026-04-08,82700
Meridian Robotics,Grace Kim,2026-04-17,18550
Northgate Bank,Elena Petrova,2026-04-18,55300
Ironwood Health,Dev Patel,2026-04-23,82450
Harbor Media,Jonas Weber,2026-04-24,93800
Ironwood Hotels,Carmen Ruiz,2026-04-24,28400
Yarrow Freight,Carmen Ruiz,2026-04-27,19600
Alder Textiles,Liam Doyle,2026-05-03,34800
Kestrel Hotels,Liam Doyle,2026-05-05,47650
Quarry Hotels,Hugo Martin,2026-05-05,41950
Yarrow Energy,Farid Haddad,2026-05-06,29250
Redwater Labs,Grace Kim,2026-05-07,11200
Larkspur Robotics,Liam Doyle,2026-05-08,24500
Meridian Health,Jonas Weber,2026-05-14,61050
Fairlane Media,Hugo Martin,2026-05-15,47800
Harbor Insurance,Amara Okafor,2026-05-16,85150
Redwater Bank,Jonas Weber,2026-05-17,64300
Vantage Bank,Farid Haddad,2026-05-18,26600
Northgate Foods,Hugo Martin,2026-05-19,48350
Yarrow Robotics,Carmen Ruiz,2026-05-19,18750
Cobalt Logistics,Farid Haddad,2026-05-20,35050
Redwater Foods,Imani Brooks,2026-05-21,54500
Alder Freight,Keiko Tanaka,2026-05-23,68150
Pinecrest Health,Grace Kim,2026-05-26,41450
Alder Health,Farid Haddad,2026-05-28,16850
Ironwood Logistics,Amara Okafor,2026-05-29,69250
Kestrel Labs,Ben Lindqvist,2026-05-29,40800
Upland Freight,Keiko Tanaka,2026-05-29,17350
Westbrook Logistics,Elena Petrova,2026-05-29,120800
Redwater Textiles,Carmen Ruiz,2026-05-30,39100
Basalt Media,Ben Lindqvist,2026-06-02,105450
Granite Health,Dev Patel,2026-06-06,61600
Tidewell Media,Elena Petrova,2026-06-06,19400
Fairlane Textiles,Carmen Ruiz,2026-06-07,14950
Vantage Hotels,Amara Okafor,2026-06-07,43400
Westbrook Freight,Imani Brooks,2026-06-09,94250
Vantage Freight,Liam Doyle,2026-06-12,51900
Larkspur Freight,Carmen Ruiz,2026-06-13,12800
Kestrel Energy,Farid Haddad,2026-06-14,29250
Fairlane Logistics,Keiko Tanaka,2026-06-15,15150
Yarrow Media,Ben Lindqvist,2026-06-16,154200
Saltmarsh Media,Grace Kim,2026-06-18,21400
Upland Insurance,Imani Brooks,2026-06-19,45800
Granite Media,Keiko Tanaka,2026-06-20,37000
Vantage Insurance,Amara Okafor,2026-06-20,55250
Saltmarsh Bank,Grace Kim,2026-06-21,85900
Westbrook Media,Keiko Tanaka,2026-06-21,23900
Saltmarsh Foods,Dev Patel,2026-06-24,119750
Quarry Media,Imani Brooks,2026-06-27,54000
Granite Textiles,Keiko Tanaka,2026-06-28,18800
Juniper Labs,Liam Doyle,2026-07-06,11900
Basalt Robotics,Hugo Martin,2026-07-16,27300
Orchard Energy,Elena Petrova,2026-07-16,20400
Basalt Insurance,Elena Petrova,2026-07-20,59400
Harbor Robotics,Liam Doyle,2026-07-20,16450
Granite Bank,Grace Kim,2026-07-21,84950
Dunmore Textiles,Grace Kim,2026-07-22,14850
Cobalt Textiles,Keiko Tanaka,2026-07-24,54150
Granite Foods,Amara Okafor,2026-07-26,64750
Fairlane Bank,Carmen Ruiz,2026-07-28,28900
Dunmore Freight,Farid Haddad,2026-07-30,59200
Pinecrest Energy,Imani Brooks,2026-08-04,15650
Redwater Freight,Hugo Martin,2026-08-06,9500
Larkspur Foods,Jonas Weber,2026-08-08,27200
Quarry Bank,Imani Brooks,2026-08-09,32950
Harbor Textiles,Amara Okafor,2026-08-10,40800
Ironwood Freight,Jonas Weber,2026-08-16,38750
Redwater Media,Imani Brooks,2026-08-16,36450
Tidewell Bank,Hugo Martin,2026-08-27,3650
Tidewell Robotics,Dev Patel,2026-08-29,103600
Northgate Textiles,Ben Lindqvist,2026-08-30,191550
Cobalt Health,Keiko Tanaka,2026-09-01,15950
Harbor Foods,Hugo Martin,2026-09-01,16550
Vantage Foods,Carmen Ruiz,2026-09-01,47250
Kestrel Health,Jonas Weber,2026-09-03,25200
Pinecrest Logistics,Carmen Ruiz,2026-09-03,48800
Yarrow Foods,Liam Doyle,2026-09-03,35650
Larkspur Textiles,Farid Haddad,2026-09-04,70300
Quarry Health,Carmen Ruiz,2026-09-06,15400
Meridian Logistics,Keiko Tanaka,2026-09-08,24700
Tidewell Textiles,Imani Brooks,2026-09-08,18500
Vantage Energy,Jonas Weber,2026-09-10,26700
Dunmore Energy,Imani Brooks,2026-09-12,24350
Alder Bank,Grace Kim,2026-09-13,23800
Quarry Robotics,Elena Petrova,2026-09-13,45300
Ember Foods,Amara Okafor,2026-09-15,94300
Upland Labs,Amara Okafor,2026-09-15,24800
Tidewell Foods,Amara Okafor,2026-09-16,47600
Tidewell Logistics,Dev Patel,2026-09-17,28300
Orchard Media,Farid Haddad,2026-09-19,64000
Juniper Foods,Keiko Tanaka,2026-09-21,69750
Ember Health,Elena Petrova,2026-09-22,32500
Saltmarsh Energy,Grace Kim,2026-09-22,4000
Tidewell Freight,Ben Lindqvist,2026-09-22,95150
Dunmore Media,Liam Doyle,2026-09-23,24300
Saltmarsh Insurance,Liam Doyle,2026-09-23,71750
Tidewell Health,Keiko Tanaka,2026-09-23,28600
Westbrook Bank,Carmen Ruiz,2026-09-23,49850
Granite Energy,Jonas Weber,2026-09-24,17950
Northgate Health,Keiko Tanaka,2026-09-24,11550
Basalt Textiles,Hugo Martin,2026-09-25,27900
Granite Labs,Hugo Martin,2026-09-25,9300
Harbor Health,Elena Petrova,2026-09-25,53050
Ironwood Labs,Imani Brooks,2026-09-25,26100
Alder Energy,Dev Patel,2026-09-27,98600
Basalt Labs,Ben Lindqvist,2026-09-27,79100
Fairlane Freight,Elena Petrova,2026-09-27,42150
Meridian Textiles,Amara Okafor,2026-09-27,87750
Upland Robotics,Keiko Tanaka,2026-10-03,76850
Larkspur Bank,Liam Doyle,2026-10-04,13250
Northgate Media,Jonas Weber,2026-10-05,13650
Orchard Freight,Imani Brooks,2026-10-13,18200
Orchard Health,Hugo Martin,2026-10-17,45050
Fairlane Foods,Liam Doyle,2026-10-18,47050
Saltmarsh Logistics,Liam Doyle,2026-10-18,22650
Tidewell Hotels,Keiko Tanaka,2026-10-18,88150
Kestrel Insurance,Farid Haddad,2026-10-20,28800
Granite Hotels,Amara Okafor,2026-10-22,92450
Granite Logistics,Carmen Ruiz,2026-10-23,21750
Basalt Hotels,Imani Brooks,2026-10-24,17200
Ember Bank,Dev Patel,2026-10-24,35300
Westbrook Health,Elena Petrova,2026-10-28,87450
Yarrow Health,Hugo Martin,2026-10-30,15350
Fairlane Health,Hugo Martin,2026-11-02,7600
Orchard Robotics,Dev Patel,2026-11-02,34550
Westbrook Robotics,Hugo Martin,2026-11-04,23100
Juniper Textiles,Ben Lindqvist,2026-11-05,18050
Pinecrest Robotics,Farid Haddad,2026-11-05,12500
Ember Energy,Keiko Tanaka,2026-11-08,59950
Ember Freight,Keiko Tanaka,2026-11-13,71900
Ember Media,Dev Patel,2026-11-13,30550
Yarrow Logistics,Farid Haddad,2026-11-13,40750
Cobalt Robotics,Keiko Tanaka,2026-11-15,56450
Alder Labs,Elena Petrova,2026-11-18,48950
Basalt Bank,Carmen Ruiz,2026-11-18,34750
Redwater Logistics,Jonas Weber,2026-11-18,42650
Basalt Freight,Amara Okafor,2026-11-21,79200
Saltmarsh Labs,Imani Brooks,2026-11-24,20900
Alder Logistics,Ben Lindqvist,2026-11-30,29300
Meridian Bank,Hugo Martin,2026-12-03,25450
Westbrook Energy,Carmen Ruiz,2026-12-03,72100
Ember Insurance,Carmen Ruiz,2026-12-07,43950
Granite Robotics,Elena Petrova,2026-12-08,37950
Cobalt Freight,Farid Haddad,2026-12-09,31850
Harbor Logistics,Elena Petrova,2026-12-10,44350
Vantage Media,Grace Kim,2026-12-10,15150
Northgate Labs,Jonas Weber,2026-12-11,26850
Larkspur Insurance,Imani Brooks,2026-12-12,46500
Upland Hotels,Elena Petrova,2026-12-14,91000
Dunmore Insurance,Amara Okafor,2026-12-15,48550
Harbor Hotels,Jonas Weber,2026-12-15,20900
Juniper Media,Farid Haddad,2026-12-16,71300
Pinecrest Insurance,Liam Doyle,2026-12-16,44700
Alder Foods,Dev Patel,2026-12-17,60150
Kestrel Textiles,Carmen Ruiz,2026-12-17,38050
Quarry Insurance,Amara Okafor,2026-12-17,55600
Saltmarsh Hotels,Grace Kim,2026-12-18,33200
Upland Foods,Elena Petrova,2026-12-18,92000
Meridian Labs,Grace Kim,2026-12-19,30100
Meridian Media,Ben Lindqvist,2026-12-20,54050
Saltmarsh Freight,Ben Lindqvist,2026-12-20,98950
Meridian Insurance,Grace Kim,2026-12-21,37500
Basalt Logistics,Dev Patel,2026-12-22,29550
Quarry Labs,Grace Kim,2026-12-22,24300
Ironwood Energy,Ben Lindqvist,2026-12-23,21850
Pinecrest Textiles,Liam Doyle,2026-12-23,10800
Yarrow Hotels,Amara Okafor,2026-12-23,51800
Yarrow Bank,Hugo Martin,2026-12-24,16550
Meridian Energy,Jonas Weber,2026-12-25,21300
Alder Insurance,Grace Kim,2026-12-26,12500
Vantage Labs,Ben Lindqvist,2026-12-27,89500
Basalt Foods,Imani Brooks,2026-12-28,33750
