{
  "terms": { "project": "Customer portal for Żuraw S.A.", "day_rate": 1600 },
  "tasks": [
    { "name": "Analysis and design", "days": { "low": 8, "likely": 10, "high": 16 }, "risks": ["Slow sign-off"] },
    { "name": "Accounts and sign-in", "days": { "low": 4, "likely": 6, "high": 10 } },
    { "name": "Order history", "days": { "low": 8, "likely": 12, "high": 22 }, "risks": ["Late client API", "Dirty data"] },
    { "name": "ERP synchronization", "days": { "low": 10, "likely": 16, "high": 32 }, "risks": ["Late client API"] },
    { "name": "Data migration", "days": { "low": 4, "likely": 7.5, "high": 18 }, "risks": ["Dirty data"] },
    { "name": "Acceptance tests", "days": { "low": 5, "likely": 8, "high": 14 }, "risks": ["Late client API", "Slow sign-off"] },
    { "name": "Invoice exchange", "days": { "low": 6, "likely": 9, "high": 18 }, "feature": "KSeF invoices", "risks": ["Late client API"] },
    { "name": "Payment gateway", "days": { "low": 3, "likely": 5, "high": 9 }, "feature": "BLIK payments" },
    { "name": "Phone screens", "days": { "low": 12, "likely": 18, "high": 30 }, "feature": "Mobile app", "risks": ["Slow sign-off"] },
    { "name": "Store release", "days": { "low": 1, "likely": 2, "high": 6 }, "feature": "Mobile app" }
  ],
  "risks": [
    { "name": "Slow sign-off", "chance": 50, "impact": 15 },
    { "name": "Late client API", "chance": 35, "impact": 60 },
    { "name": "Dirty data", "chance": 25, "impact": 50 }
  ],
  "features": [
    { "name": "KSeF invoices" },
    { "name": "BLIK payments" },
    { "name": "Mobile app", "is_on": false }
  ]
}
