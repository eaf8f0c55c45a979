[
  {
    "Name": "Corniche Exchange, cash in town",
    "Tariff": {
      "Bands": [
        {"From": 1, "To": 1000, "Flat": 10},
        {"From": 1001, "To": 2999, "Flat": 20, "Percent": 0.25},
        {"From": 3000, "To": 10000}
      ],
      "MinAmount": 50, "MaxAmount": 10000, "Rate": 36.5425,
      "PayoutStep": 10, "MaxPayout": 100000, "PickupFee": 100, "TripCost": 350
    },
    "Schedule": {
      "BusinessDays": {"Weekend": [5]},
      "PickupDays": {"Weekend": [6], "Holidays": ["2027-01-11", "2027-01-15"]},
      "TransfersPerDay": 2
    }
  },
  {
    "Name": "Dhow Bank, cash at the district branch",
    "Tariff": {
      "Bands": [{"From": 1, "To": 50000, "Flat": 5}],
      "MinAmount": 100, "MaxAmount": 50000, "Rate": 37.1, "PayoutStep": 1, "TripCost": 600
    },
    "Schedule": {
      "BusinessDays": {"Weekend": [5, 6]},
      "ProcessingDays": 2,
      "PickupDays": {"Weekend": [6], "Holidays": ["2027-01-11", "2027-01-15"]},
      "TripDays": 1
    }
  },
  {
    "Name": "Himal Express, cash in the village",
    "Tariff": {
      "Bands": [{"From": 1, "To": 5000, "Flat": 15}],
      "MinAmount": 20, "MaxAmount": 5000, "Rate": 36.3, "PayoutStep": 100
    },
    "Schedule": {"ProcessingDays": 2, "PickupDays": {"Weekend": [6]}, "TransfersPerDay": 1}
  },
  {
    "Name": "Pocket Wallet, to a phone",
    "Tariff": {
      "Bands": [{"From": 1, "To": 1000, "Percent": 1}],
      "MinAmount": 10, "MaxAmount": 1000, "Rate": 36.8, "MaxPayout": 25000
    },
    "Schedule": {"TransfersPerDay": 3}
  }
]
