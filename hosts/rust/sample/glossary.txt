质量 = 品質 / 質量
程序 = 程式 / 程序
软件 = 軟體
! 金山软件
