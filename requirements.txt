# files: legacy/night_rota.py
