apply_title Un préstamo sin sorpresas
apply_intro Cuéntanos qué necesitas. Consultar tu tipo no afecta a tu historial crediticio.
amount Importe del préstamo
income Ingresos anuales
check_rate Consultar mi tipo
offer_title Tu oferta está lista
offer_intro Puedes pedir 8.000 € a 36 meses.
monthly 247,02 € al mes
small_print 7,2 % TAE fija. Devuelves 8.892,72 € en total, sin comisión por pago anticipado.
accept Aceptar la oferta
