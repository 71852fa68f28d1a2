# files: legacy/subscriptions.py
