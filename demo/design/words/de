apply_title Ein Kredit ganz ohne Überraschungen
apply_intro Sagen Sie uns, was Sie brauchen. Die Anfrage hat keinen Einfluss auf Ihre Bonität.
amount Kreditbetrag
income Jahreseinkommen
check_rate Zinssatz prüfen
offer_title Ihr Angebot ist da
offer_intro Sie können 8.000 € über 36 Monate aufnehmen.
monthly 247,02 € im Monat
small_print 7,2 % effektiver Jahreszins, fest. Sie zahlen insgesamt 8.892,72 €. Sondertilgungen sind kostenlos.
accept Angebot annehmen
