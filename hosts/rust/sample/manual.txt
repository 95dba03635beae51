本软件由金山软件提供。
请先安装软件，再启动应用程序。
应用程序会检查图像的质量。
打印的质量取决于纸张。
扫描的质量越高，档案越大。
照片的质量可以调整。
本机的质量为 3 公斤。
退货须依法律程序办理。
