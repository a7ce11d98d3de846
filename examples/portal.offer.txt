OFERTA
Customer portal for Żuraw S.A.
Dla: Żuraw S.A.
Ważna do: 2027-02-28

ZAKRES PODSTAWOWY
- Acceptance tests
- Accounts and sign-in
- Analysis and design
- Data migration
- ERP synchronization
- Invoice exchange
- Order history
- Payment gateway
Cena netto   193 300,00 zł
VAT 23%       44 459,00 zł
Cena brutto  237 759,00 zł

OPCJA: Mobile app
- Phone screens
- Store release
Cena netto   39 700,00 zł
VAT 23%       9 131,00 zł
Cena brutto  48 831,00 zł

Opcje można łączyć dowolnie, a ich ceny dodaje się do ceny podstawowej.
