// A made-up customer list that has been through a few migrations. Some of its cells only look
// damaged.
const rows = [
  "Customer,Company,City,Note",
  "JosÃ© MuÃ±oz,PanaderÃ\u{ad}a Sol,MÃ¡laga,Renews in March",
  "Zoë Hart,Hart &amp; Daughters,Leeds,Wonâ€™t take calls before ten",
  "RenÃƒÂ©e LefÃƒÂ¨vre,CrÃƒÂªperie du Port,BesanÃƒÂ§on,Paid?",
  "Å\u{81}ukasz WÃ³jcik,SPÓŁKA Drewno,Å\u{81}Ã³dÅº,Owes â‚¬240",
  "Bj&Atilde;&para;rn Ekstr&Atilde;&para;m,Nordljus AB,Malm&Atilde;&para;,https://example.com/caf%C3%A9",
  "J\u{fffd}rgen Wei\u{fffd},BÃ¤ckerei SÃ¼d,K?ln,Moved in 2025",
  "Jo%C3%A3o%20Concei%C3%A7%C3%A3o,Caf%C3%A9%20Lisboa,SÃO PAULO,50% deposit",
  "Ð\u{9d}Ð°Ñ‚Ð°Ð»ÑŒÑ\u{8f} ÐžÑ€Ð»Ð¾Ð²Ð°,Volga Print,ÐšÐ°Ð·Ð°Ð½ÑŒ,Prefers email",
  "S&oslash;ren Kj&aelig;r,M&oslash;lle &amp; Co,Århus,Said Ã¢â‚¬Å“maybe next yearÃ¢â‚¬Â\u{9d}",
  "Chlo√© Girard,Atelier Neuf,Montr√©al,",
  "Ana Peña,Peña y NÃºÃ±ez,BogotÃ¡,Two accounts",
  "Franï¿½ois CÃ´tÃ©,AT&T,QuÃƒÂ©bec,Called about invoice 118",
  "Åžebnem YÄ±ldÄ±z,G&Atilde;&frac14;l Tekstil,İzmir,â€œBest service everâ€?",
  "Siobhán O’Neill,Green Door Books,Galway,Thanks ðŸ‘\u{8d}",
]

pub const list: Text = rows.join("\n") + "\n"
