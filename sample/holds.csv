town,files,series,reason,released
Ashby,LC-9,,Litigation over the 2020 flood,
Ashby,AP-2017,,State audit,
Brookfield,,400,Public records request,2025-02-14
