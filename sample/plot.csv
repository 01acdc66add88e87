tag,species,section,east,north,directions,date,class,observer,note
C1,Sugar maple,Creek,17.8,6.1,,2023-07-17,1,Jonas Berg,
C1,,,,,,2024-07-22,1,Marta Kowal,
C1,,,,,,2025-07-13,1,Marta Kowal,
C1,,,,,,2026-07-18,2,Ines Duarte,
C2,Yellow birch,Creek,30.2,10.1,,2021-07-16,1,Ines Duarte,
C2,,,,,,2022-07-12,2,Wen Zhao,
C2,,,,,,2023-07-09,2,Ines Duarte,
C2,,,,,,2024-07-18,2,Tom Hale,
C2,,,,,,2025-07-16,3,Ines Duarte,
C2,,,,,,2026-07-06,2,Jonas Berg,
C3,Eastern hemlock,Creek,3.1,20.1,,2019-07-06,1,Priya Nair,
C3,,,,,,2020-07-08,2,Ines Duarte,
C3,,,,,,2021-07-10,2,Wen Zhao,
C3,,,,,,2022-07-22,2,Wen Zhao,
C3,,,,,,2023-07-08,2,Jonas Berg,
C3,,,,,,2024-07-23,3,Tom Hale,
C3,,,,,,2025-07-22,3,Priya Nair,
C3,,,,,,2026-07-18,2,Jonas Berg,
C4,American beech,Creek,32.6,21.5,,2019-07-09,1,Wen Zhao,
C4,,,,,,2020-07-23,3,Wen Zhao,Soaked after rain
C4,,,,,,2021-07-24,1,Ines Duarte,
C4,,,,,,2022-07-11,2,Ines Duarte,
C4,,,,,,2023-07-18,3,Ines Duarte,
C4,,,,,,2024-07-21,3,Priya Nair,
C4,,,,,,2025-07-21,3,Tom Hale,
C4,,,,,,2026-07-19,4,Jonas Berg,
C5,American beech,Creek,20.9,22.4,Tag is on the root end,2019-07-13,1,Wen Zhao,
C5,,,,,,2020-07-16,1,Ines Duarte,
C5,,,,,,2021-07-24,1,Priya Nair,
C5,,,,,,2022-07-14,2,Ines Duarte,
C5,,,,,,2023-07-23,4,Tom Hale,Soaked after rain
C5,,,,,,2024-07-23,2,Tom Hale,
C5,,,,,,2025-07-10,3,Tom Hale,
C5,,,,,,2026-07-17,3,Priya Nair,
C6,Yellow birch,Creek,11.8,26.8,Tag is on the root end,2019-07-13,1,Ines Duarte,
C6,,,,,,2020-07-14,1,Ines Duarte,
C6,,,,,,2021-07-10,2,Wen Zhao,
C6,,,,,,2022-07-06,3,Tom Hale,
C6,,,,,,2023-07-17,3,Ines Duarte,
C6,,,,,,2024-07-16,3,Ines Duarte,
C6,,,,,,2025-07-21,4,Marta Kowal,
C6,,,,,,2026-07-12,5,Ines Duarte,Soaked after rain
C7,Yellow birch,Creek,5.8,38.4,,2023-07-10,2,Tom Hale,Soaked after rain
C7,,,,,,2024-07-09,1,Jonas Berg,
C7,,,,,,2025-07-12,1,Priya Nair,
C7,,,,,,2026-07-12,1,Jonas Berg,Top side dry and hard
C8,Yellow birch,Creek,20.4,41.9,Tag is on the root end,2021-07-22,1,Priya Nair,
C8,,,,,,2022-07-08,1,Ines Duarte,
C8,,,,,,2023-07-16,1,Jonas Berg,
C8,,,,,,2024-07-09,2,Priya Nair,
C8,,,,,,2025-07-23,3,Tom Hale,
C8,,,,,,2026-07-11,2,Jonas Berg,
C9,Sugar maple,Creek,9.9,50.3,,2019-07-07,1,Priya Nair,
C9,,,,,,2020-07-15,1,Ines Duarte,
C9,,,,,,2021-07-08,2,Priya Nair,
C9,,,,,,2022-07-21,2,Wen Zhao,
C9,,,,,,2023-07-06,3,Tom Hale,
C9,,,,,,2024-07-13,2,Ines Duarte,
C9,,,,,,2025-07-18,3,Priya Nair,
C9,,,,,,2026-07-14,3,Ines Duarte,
C10,Eastern hemlock,Creek,20.9,57.7,Across the old skid trail,2019-07-09,2,Wen Zhao,
C10,,,,,,2020-07-08,3,Wen Zhao,
C10,,,,,,2021-07-11,2,Ines Duarte,
C10,,,,,,2022-07-07,3,Wen Zhao,
C10,,,,,,2023-07-15,3,Jonas Berg,
C10,,,,,,2024-07-21,3,Priya Nair,
C10,,,,,,2025-07-15,3,Priya Nair,
C10,,,,,,2026-07-24,2,Ines Duarte,Top side dry and hard
C11,Red oak,Creek,11.5,63.3,Beside the split boulder,2023-07-24,1,Jonas Berg,
C11,,,,,,2024-07-13,1,Priya Nair,
C11,,,,,,2025-07-07,1,Jonas Berg,
C11,,,,,,2026-07-20,1,Ines Duarte,
C12,Yellow birch,Creek,31.6,68.7,,2019-07-12,3,Wen Zhao,
C12,,,,,,2020-07-10,3,Ines Duarte,
C12,,,,,,2021-07-14,3,Ines Duarte,
C12,,,,,,2022-07-22,4,Wen Zhao,
C12,,,,,,2023-07-22,5,Tom Hale,Soaked after rain
C12,,,,,,2024-07-17,4,Priya Nair,
C12,,,,,,2025-07-24,5,Priya Nair,
C12,,,,,,2026-07-13,5,Priya Nair,
C13,Yellow birch,Creek,12.4,76.2,Across the old skid trail,2021-07-14,1,Tom Hale,
C13,,,,,,2022-07-07,1,Priya Nair,
C13,,,,,,2023-07-11,2,Ines Duarte,
C13,,,,,,2024-07-17,2,Marta Kowal,
C13,,,,,,2025-07-10,2,Jonas Berg,
C13,,,,,,2026-07-20,3,Ines Duarte,
H1,American beech,Hollow,52.7,9.3,,2019-07-10,2,Priya Nair,
H1,,,,,,2020-07-16,2,Wen Zhao,
H1,,,,,,2021-07-19,3,Priya Nair,
H1,,,,,,2022-07-20,3,Priya Nair,
H1,,,,,,2023-07-21,4,Priya Nair,
H1,,,,,,2024-07-06,4,Jonas Berg,
H1,,,,,,2025-07-15,4,Ines Duarte,
H1,,,,,,2026-07-16,5,Marta Kowal,
H2,Eastern hemlock,Hollow,42.6,12.5,,2019-07-20,2,Wen Zhao,
H2,,,,,,2020-07-14,2,Wen Zhao,
H2,,,,,,2021-07-13,2,Wen Zhao,
H2,,,,,,2022-07-22,3,Wen Zhao,
H2,,,,,,2023-07-12,5,Tom Hale,Heavy moss cover
H2,,,,,,2024-07-18,3,Marta Kowal,
H2,,,,,,2025-07-08,4,Marta Kowal,
H2,,,,,,2026-07-15,4,Marta Kowal,
H3,Red oak,Hollow,67.3,19.4,,2019-07-19,1,Ines Duarte,
H3,,,,,,2020-07-15,1,Ines Duarte,
H3,,,,,,2021-07-16,1,Ines Duarte,
H3,,,,,,2022-07-09,1,Ines Duarte,Top side dry and hard
H3,,,,,,2023-07-22,1,Jonas Berg,
H3,,,,,,2024-07-18,2,Priya Nair,
H3,,,,,,2025-07-21,2,Priya Nair,
H3,,,,,,2026-07-08,3,Marta Kowal,
H4,White pine,Hollow,46.0,25.0,,2019-07-08,2,Wen Zhao,
H4,,,,,,2020-07-06,2,Priya Nair,
H4,,,,,,2021-07-19,2,Priya Nair,
H4,,,,,,2022-07-11,2,Tom Hale,
H4,,,,,,2023-07-22,2,Jonas Berg,
H4,,,,,,2024-07-07,3,Priya Nair,
H4,,,,,,2025-07-11,3,Jonas Berg,
H4,,,,,,2026-07-06,4,Ines Duarte,
H5,American beech,Hollow,59.1,26.1,,2019-07-21,2,Ines Duarte,
H5,,,,,,2020-07-20,2,Wen Zhao,
H5,,,,,,2021-07-15,3,Tom Hale,
H5,,,,,,2022-07-21,2,Wen Zhao,
H5,,,,,,2023-07-08,3,Jonas Berg,
H5,,,,,,2024-07-18,3,Jonas Berg,
H5,,,,,,2025-07-22,4,Ines Duarte,
H5,,,,,,2026-07-07,4,Jonas Berg,
H6,White pine,Hollow,55.6,37.2,,2023-07-19,1,Jonas Berg,
H6,,,,,,2024-07-19,1,Marta Kowal,
H6,,,,,,2025-07-22,2,Tom Hale,
H6,,,,,,2026-07-14,1,Priya Nair,
H7,American beech,Hollow,37.9,37.6,,2019-07-10,2,Ines Duarte,
H7,,,,,,2020-07-22,2,Ines Duarte,
H7,,,,,,2021-07-24,3,Ines Duarte,
H7,,,,,,2022-07-19,1,Priya Nair,Top side dry and hard
H7,,,,,,2023-07-12,4,Tom Hale,
H7,,,,,,2024-07-22,3,Ines Duarte,
H7,,,,,,2025-07-15,4,Jonas Berg,
H7,,,,,,2026-07-15,5,Marta Kowal,
H8,Sugar maple,Hollow,45.5,45.3,,2019-07-20,2,Ines Duarte,
H8,,,,,,2020-07-09,2,Wen Zhao,
H8,,,,,,2021-07-13,3,Wen Zhao,
H8,,,,,,2022-07-20,3,Priya Nair,
H8,,,,,,2023-07-10,3,Ines Duarte,
H8,,,,,,2024-07-23,3,Priya Nair,
H8,,,,,,2025-07-08,4,Priya Nair,
H8,,,,,,2026-07-18,3,Jonas Berg,
H9,White pine,Hollow,64.5,49.3,Tag is on the root end,2019-07-18,1,Wen Zhao,
H9,,,,,,2020-07-09,1,Ines Duarte,
H9,,,,,,2021-07-18,1,Tom Hale,
H9,,,,,,2022-07-24,1,Ines Duarte,
H9,,,,,,2023-07-19,2,Ines Duarte,
H9,,,,,,2024-07-16,1,Jonas Berg,
H9,,,,,,2025-07-10,2,Jonas Berg,
H9,,,,,,2026-07-19,2,Marta Kowal,
H10,American beech,Hollow,36.1,54.3,Beside the split boulder,2019-07-22,1,Wen Zhao,
H10,,,,,,2020-07-12,1,Ines Duarte,
H10,,,,,,2021-07-12,1,Priya Nair,
H10,,,,,,2022-07-09,2,Priya Nair,
H10,,,,,,2023-07-13,3,Tom Hale,
H10,,,,,,2024-07-22,3,Priya Nair,
H10,,,,,,2025-07-12,3,Tom Hale,
H10,,,,,,2026-07-12,3,Ines Duarte,
H11,Red oak,Hollow,62.2,62.1,Beside the split boulder,2019-07-17,1,Priya Nair,
H11,,,,,,2020-07-09,1,Priya Nair,
H11,,,,,,2021-07-23,1,Wen Zhao,
H11,,,,,,2022-07-14,1,Ines Duarte,
H11,,,,,,2023-07-09,3,Tom Hale,Soaked after rain
H11,,,,,,2024-07-17,1,Ines Duarte,
H11,,,,,,2025-07-23,3,Tom Hale,
H11,,,,,,2026-07-18,2,Ines Duarte,
H12,Yellow birch,Hollow,44.4,65.7,,2019-07-06,3,Wen Zhao,
H12,,,,,,2020-07-20,2,Ines Duarte,
H12,,,,,,2021-07-11,3,Ines Duarte,
H12,,,,,,2022-07-14,4,Priya Nair,
H12,,,,,,2023-07-07,4,Tom Hale,
H12,,,,,,2024-07-21,5,Tom Hale,
H12,,,,,,2025-07-24,5,Marta Kowal,
H12,,,,,,2026-07-21,5,Marta Kowal,
R1,Sugar maple,Ridge,68.2,8.0,Beside the split boulder,2023-07-16,1,Jonas Berg,
R1,,,,,,2024-07-19,1,Marta Kowal,
R1,,,,,,2025-07-19,1,Ines Duarte,
R1,,,,,,2026-07-15,2,Marta Kowal,
R2,American beech,Ridge,85.0,8.0,,2019-07-21,2,Priya Nair,
R2,,,,,,2020-07-13,3,Wen Zhao,
R2,,,,,,2021-07-17,3,Priya Nair,
R2,,,,,,2022-07-11,3,Wen Zhao,
R2,,,,,,2023-07-08,4,Tom Hale,
R2,,,,,,2024-07-10,4,Ines Duarte,
R2,,,,,,2025-07-15,5,Ines Duarte,
R2,,,,,,2026-07-06,5,Priya Nair,
R3,Eastern hemlock,Ridge,77.9,17.8,Beside the split boulder,2019-07-07,1,Wen Zhao,
R3,,,,,,2020-07-16,1,Priya Nair,
R3,,,,,,2021-07-21,1,Priya Nair,
R3,,,,,,2022-07-07,2,Tom Hale,
R3,,,,,,2023-07-06,2,Tom Hale,
R3,,,,,,2024-07-23,3,Tom Hale,Soaked after rain
R3,,,,,,2025-07-09,3,Tom Hale,
R3,,,,,,2026-07-16,2,Jonas Berg,
R4,Eastern hemlock,Ridge,89.2,19.7,,2019-07-11,3,Wen Zhao,
R4,,,,,,2020-07-09,2,Ines Duarte,
R4,,,,,,2021-07-15,3,Tom Hale,
R4,,,,,,2022-07-22,3,Priya Nair,
R4,,,,,,2023-07-11,3,Ines Duarte,
R4,,,,,,2024-07-08,4,Tom Hale,
R4,,,,,,2025-07-22,3,Jonas Berg,
R4,,,,,,2026-07-19,5,Ines Duarte,Heavy moss cover
R5,American beech,Ridge,75.0,33.8,Tag is on the root end,2023-07-11,1,Tom Hale,
R5,,,,,,2024-07-07,2,Tom Hale,
R5,,,,,,2025-07-21,1,Marta Kowal,
R5,,,,,,2026-07-23,2,Ines Duarte,
R6,White pine,Ridge,89.9,38.5,Tag is on the root end,2021-07-22,1,Wen Zhao,
R6,,,,,,2022-07-11,1,Tom Hale,
R6,,,,,,2023-07-14,1,Ines Duarte,
R6,,,,,,2024-07-23,2,Tom Hale,
R6,,,,,,2025-07-12,3,Tom Hale,
R6,,,,,,2026-07-11,2,Ines Duarte,
R7,Eastern hemlock,Ridge,82.0,56.0,,2019-07-06,1,Priya Nair,
R7,,,,,,2020-07-11,1,Ines Duarte,
R7,,,,,,2021-07-16,2,Tom Hale,
R7,,,,,,2022-07-21,1,Priya Nair,
R7,,,,,,2023-07-13,1,Ines Duarte,
R7,,,,,,2024-07-20,2,Tom Hale,
R7,,,,,,2025-07-07,2,Ines Duarte,
R7,,,,,,2026-07-10,2,Priya Nair,
R8,Yellow birch,Ridge,93.6,59.6,Across the old skid trail,2021-07-08,1,Ines Duarte,
R8,,,,,,2022-07-21,1,Wen Zhao,
R8,,,,,,2023-07-13,2,Jonas Berg,
R8,,,,,,2024-07-23,2,Priya Nair,
R8,,,,,,2025-07-15,3,Tom Hale,
R8,,,,,,2026-07-12,2,Jonas Berg,
R9,Red oak,Ridge,87.7,67.7,Across the old skid trail,2021-07-24,1,Ines Duarte,
R9,,,,,,2022-07-18,1,Tom Hale,
R9,,,,,,2023-07-17,1,Tom Hale,
R9,,,,,,2024-07-21,2,Tom Hale,Soaked after rain
R9,,,,,,2025-07-21,2,Tom Hale,
R9,,,,,,2026-07-11,2,Marta Kowal,
R10,Sugar maple,Ridge,72.5,72.7,Beside the split boulder,2019-07-06,1,Ines Duarte,
R10,,,,,,2020-07-14,1,Wen Zhao,
R10,,,,,,2021-07-09,1,Wen Zhao,
R10,,,,,,2022-07-17,2,Priya Nair,
R10,,,,,,2023-07-06,3,Tom Hale,
R10,,,,,,2024-07-20,2,Priya Nair,
R10,,,,,,2025-07-22,3,Ines Duarte,
R10,,,,,,2026-07-13,3,Ines Duarte,
R11,Sugar maple,Ridge,95.3,74.5,,2019-07-21,1,Wen Zhao,
R11,,,,,,2020-07-22,1,Wen Zhao,
R11,,,,,,2021-07-12,1,Priya Nair,
R11,,,,,,2022-07-20,2,Priya Nair,
R11,,,,,,2023-07-09,2,Jonas Berg,
R11,,,,,,2024-07-12,2,Priya Nair,
R11,,,,,,2025-07-24,3,Tom Hale,
R11,,,,,,2026-07-15,3,Ines Duarte,
